// Which readings a network accepts, for the claims in readings.stet. Callers can name these in
// their own claims, so they stay methods of Network.

part of network

// Every reading names a meter or a store that could show it, and no two name the same one.
pub spec fn Network.can_read(self, named: [Reading]) -> Bool {
  every at, reading in named {
    (@has_meter(reading.0) or @has_store(reading.0))
      and not @is_off_the_dial(reading)
      and every earlier in 0..at { named[earlier].0 != reading.0 }
  }
}

spec fn Network.is_off_the_dial(self, reading: Reading) -> Bool {
  any meter in @meters {
    meter.name == reading.0
      and meter.kind is :register(some(rollover))
      and reading.1 is some(total)
      and (total < 0 or total >= rollover)
  }
}

// Besides that, none names an ordinary meter.
pub spec fn Network.can_open_on(self, named: [Reading]) -> Bool {
  @can_read(named) and named.all(reading => @has_store(reading.0) or @has_register(reading.0))
}

// The name is a register's, and it could show both readings.
pub spec fn Network.can_swap(self, name: Str, final: Int?, starting: Int) -> Bool {
  @has_register(name)
    and not @is_off_the_dial((name, final))
    and not @is_off_the_dial((name, starting))
}
