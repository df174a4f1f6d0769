// How water moves through the channels. `flows` has what enters each channel, in the network's
// order.
import ./network { Flow, LossPercent, Network, river }

part proofs/canals

// What reaches the end of a channel. It's rounded down, so no water is promised that may not come.
pub fn arriving(inflow: Flow, loss_percent: LossPercent) -> Flow {
  claim result * 100 <= inflow * (100 - loss_percent) < (result + 1) * 100
  claim result <= inflow

  inflow * (100 - loss_percent) / 100
}

// With a liter less, less would arrive.
pub spec fn is_all_needed(inflow: Flow, loss_percent: LossPercent) -> Bool {
  (inflow - 1) * (100 - loss_percent) < arriving(inflow, loss_percent) * 100
}

// The least that has to enter a channel for `outflow` to reach its end.
fn inflow_for(outflow: Int, loss_percent: LossPercent) -> Int {
  require 0 <= outflow <= 2 * network.max_flow
  claim (result - 1) * (100 - loss_percent) < outflow * 100 <= result * (100 - loss_percent)

  (outflow * 100).ceil_div(100 - loss_percent)
}

// The nearest full channel on the way from the end of `channel` up to the river, or else the river
// if that's used up. No more water can get there while there is one.
pub fn bottleneck(canals: Network, flows: [Flow], channel: Size) -> Size? {
  require channel < canals.channels.size == flows.size
  claim result == last_full(canals, flows, channel)
  claim if result is some(at) {
    at <= channel and canals.passes(channel, at) and flows[at] == canals.channels[at].capacity
  }

  decreases channel

  if flows[channel] == canals.channels[channel].capacity { return channel }
  if channel == river { return none }
  bottleneck(canals, flows, canals.channels[channel].source)
}

// The last channel on the way to this one's end that has no room left.
pub spec fn last_full(canals: Network, flows: [Flow], channel: Size) -> Size? {
  require channel < canals.channels.size == flows.size

  canals.way_to(channel)
    .last_where(at => at < flows.size and flows[at] == canals.channels[at].capacity)
}

pub spec fn within_capacity(canals: Network, flows: [Flow]) -> Bool {
  flows.size == canals.channels.size
    and every at in 0..flows.size { flows[at] <= canals.channels[at].capacity }
}

// All that the channels lose on the way.
pub spec fn total_loss(canals: Network, flows: [Flow]) -> Int {
  require flows.size == canals.channels.size

  range_list(0, flows.size)
    .sum(at => flows[at] - arriving(flows[at], canals.channels[at].loss_percent))
}

// What enters the branches of a channel.
pub spec fn onward(canals: Network, flows: [Flow], channel: Int) -> Int {
  require flows.size == canals.channels.size

  range_list(1, flows.size)
    .sum(at => if canals.channels[at].source == channel { Int(flows[at]) } else { 0 })
}

// What reaches the end of a channel and doesn't go on into one of its branches.
pub spec fn left_at_end(canals: Network, flows: [Flow], channel: Int) -> Int {
  require 0 <= channel < flows.size == canals.channels.size

  arriving(flows[channel], canals.channels[channel].loss_percent) - onward(canals, flows, channel)
}

// Brings up to `wanted` more from the river to the end of `channel`, and returns how much came.
pub fn draw(canals: Network, edit flows: List<Flow>, channel: Size, wanted: Flow) -> Flow {
  require channel < canals.channels.size
  proved require within_capacity(canals, flows)
  claim within_capacity(canals, flows) and result <= wanted

  // It only falls short at a bottleneck, and nothing changes behind one that was already there.
  claim result == wanted or bottleneck(canals, flows, channel) is not none
  claim if bottleneck(canals, old flows, channel) is not none or wanted == 0 {
    result == 0 and flows == old flows
  }

  claim every at in 0..flows.size {
    if at > channel or bottleneck(canals, old flows, at) is not none {
      flows[at] == (old flows)[at]
    }
  }

  // All that arrives has come through each channel on the way, and through no other.
  claim every at in 0..flows.size {
    if canals.passes(channel, at) {
      flows[at] >= (old flows)[at] + result
    } else {
      flows[at] == (old flows)[at]
    }
  }

  // It takes no more than is needed, except for a last part of a liter below a bottleneck.
  claim every at in 0..flows.size {
    flows[at] == (old flows)[at]
      or is_all_needed(flows[at], canals.channels[at].loss_percent)
      or (result < wanted and bottleneck(canals, flows, channel) is some(limit) and limit <= at)
  }

  // What it takes from the river is either lost or arrives, and it arrives in the right place.
  claim flows[river] - (old flows)[river]
    == result + total_loss(canals, flows) - total_loss(canals, old flows)
  claim every at in 0..flows.size {
    left_at_end(canals, flows, at)
      == left_at_end(canals, old flows, at) + if at == channel { Int(result) } else { 0 }
  }

  decreases channel

  if wanted == 0 { return 0 }
  here = canals.channels[channel]
  arrived_before = arriving(flows[channel], here.loss_percent)
  asked =
    min(inflow_for(arrived_before + wanted, here.loss_percent), here.capacity) - flows[channel]
  given = if channel == river { asked } else { draw(canals, edit flows, here.source, asked) }
  spec before = flows
  flows[channel] += given
  proof one_flow_changed(canals, before, flows, channel)
  arriving(flows[channel], here.loss_percent) - arrived_before
}
