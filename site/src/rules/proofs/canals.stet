part of canals

// What a change to one channel's flow does to the sums, and to the bottlenecks above it.
proof fn one_flow_changed(canals: Network, before: [Flow], after: [Flow], channel: Size) {
  require channel < canals.channels.size == before.size, before.size == after.size
  require every at in 0..after.size { at == channel or after[at] == before[at] }

  spec here = canals.channels[channel]
  spec entered = after[channel] - before[channel]
  spec arrived =
    arriving(after[channel], here.loss_percent) - arriving(before[channel], here.loss_percent)
  claim total_loss(canals, after) == total_loss(canals, before) + entered - arrived
  claim every at in 0..after.size {
    left_at_end(canals, after, at)
      == left_at_end(canals, before, at)
        + (if at == channel { arrived } else { 0 })
        - (if channel != river and at == here.source { entered } else { 0 })
  }

  claim every at in 0..channel {
    bottleneck(canals, after, at) == bottleneck(canals, before, at)
  }

  prove every at in 0..after.size {
    onward(canals, after, at)
      == onward(canals, before, at)
        + if channel != river and at == here.source { entered } else { 0 }
  } by {
    onward_changed(canals, before, after, channel, at)
  }

  prove every at in 0..channel {
    bottleneck(canals, after, at) == bottleneck(canals, before, at)
  }
}

proof fn onward_changed(
  canals: Network,
  before: [Flow],
  after: [Flow],
  changed: Size,
  channel: Int,
) {
  require changed < canals.channels.size == before.size, before.size == after.size
  require every at in 0..after.size { at == changed or after[at] == before[at] }

  spec is_branch = changed != river and canals.channels[changed].source == channel
  claim onward(canals, after, channel)
    == onward(canals, before, channel)
      + if is_branch { after[changed] - before[changed] } else { 0 }

  if changed != river {
    sum_differs_at(
      range_list(1, after.size),
      changed - 1,
      at => if canals.channels[at].source == channel { Int(after[at]) } else { 0 },
      at => if canals.channels[at].source == channel { Int(before[at]) } else { 0 },
    )
  }
}
