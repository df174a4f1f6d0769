part of allocation

proof fn all_water_is_from_the_river(network: Network, channel: Size) {
  require channel < network.channels.size
  claim network.passes(channel, river)
}
