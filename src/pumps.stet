// The pumps and their pipes, and the flow that they give each tank.

import ./circuit { Circuit }

// A pipe from a pump to a tank.
pub data Outlet { tank: Int, liters_per_minute: F64 }

// A pump sends water from the filter to some tanks, which overflow back into the filter.
pub data Pump { outlets: List<Outlet>, is_stopped: Bool = false }

// Gives each tank the flow of the pumps that are running.
pub fn set_flows(edit circuit: Circuit, pumps: [Pump]) {
  claim has_flows_of(circuit, pumps)
  claim circuit.is_same_but_for_flows(old circuit)

  for tank in 0..circuit.tanks.size { circuit.set_flow(tank, flow_to(tank, pumps)) }
}

pub spec fn has_flows_of(circuit: Circuit, pumps: [Pump]) -> Bool {
  every at, tank in circuit.tanks { identical(tank.liters_per_minute, flow_to(at, pumps)) }
}

fn flow_to(tank: Int, pumps: [Pump]) -> F64 {
  // Nothing comes from a pump that's stopped, or down another tank's pipe.
  claim if pumps.all(pump => pump.is_stopped or pump.outlets.all(outlet => outlet.tank != tank)) {
    result == 0.0
  }

  var liters_per_minute = 0.0
  for pump in pumps {
    for outlet in pump.outlets {
      if outlet.tank == tank and not pump.is_stopped {
        liters_per_minute += outlet.liters_per_minute
      }
    }
  }

  liters_per_minute
}

// Says that the pumps are as they were before, except that those in `stopped` are stopped.
pub spec fn are_stopped(pumps: [Pump], before: [Pump], stopped: [Int]) -> Bool {
  pumps.size == before.size and every at, was in before {
    identical(pumps[at], Pump { ..was, is_stopped: was.is_stopped or stopped.has(at) })
  }
}
