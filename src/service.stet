// The rules about customers: which orders are accepted, and when a machine can be spared.
//
// A machine leaves in two moves. Once it's retired it takes no new orders, and once the orders that
// it already has are served it can be shut down.
import ./hours { Hours }
import ./kitchen { Item, Kitchen, Name }

// One machine's share of an order.
pub data Part { item: Name, machine: Name, takes: Duration }

// `uncooked` has positions in `parts`.
pub data Order { parts: List<Part>, uncooked: List<Int> }

pub data Promise { item: Name, until: Duration }

// What comes of a request to keep an item on the menu.
pub type KeepVerdict = unknown_item | bad_time | already_gone | promised(until: Duration)

// What comes of a request to stop a machine.
pub type StopVerdict = not_in_service | needed(Promise) | stopped

pub type Service {
  pub readonly menu: List<Item>,
  pub readonly hours: Hours,
  pub readonly closes: Duration,
  pub readonly now: Duration = 0s,
  pub readonly in_service: Set<Text>,
  pub readonly switched_on: Set<Text>,
  pub readonly open_orders: Map<Int, Order> = Map(),
  pub readonly accepted: Int = 0,           // This is also the latest order's number.
  kept_until: Map<Text, Duration> = Map(),  // The promises that were made during the night.
  busy_until: Map<Text, Duration> = Map(),  // An estimate, for sharing out the orders.
}
  // Rule 1: until its promised time, every item can be made on machines that take orders. For a
  // core item, `promised_until` claims that this is closing time.
  claim if @now < @closes {
    every item in @menu {
      if @now < @promised_until(item) { is_makeable(item, @in_service) }
    }
  }
  claim every machine in @in_service { @switched_on.has(machine) }
  // Rule 2: every machine that an open order depends on is still on.
  claim every _, order in @open_orders {
    every part in order.parts { @switched_on.has(part.machine) }
  }
  // An order is only closed by cooking it, and no later order takes its number.
  claim every number, _ in @open_orders { number <= @accepted }
  claim every method except [mark_cooked] {
    every number, order in old @open_orders { @open_orders.get(number) == order }
  }
  claim every method {
    @menu == old @menu and @hours == old @hours and @closes == old @closes
  }
  // Rule 10: nothing shortens a promise.
  claim every method {
    every item in @menu { @promised_until(item) >= (old self).promised_until(item) }
  }
  // A machine that has stopped never takes orders again.
  claim every method {
    every machine in @in_service { (old @in_service).has(machine) }
  }
  // A machine never comes back on.
  claim every method {
    every machine in @switched_on { (old @switched_on).has(machine) }
  }

pub spec fn is_makeable(item: Item, machines: Set<Text>) -> Bool {
  every choices in item.needs {
    any machine in choices { machines.has(machine) }
  }
}

pub spec fn has_core_machines(service: Service) -> Bool {
  every item in service.menu {
    if item.core { is_makeable(item, service.in_service) }
  }
}

// Every item whose promise was running at this time can still be made.
pub spec fn has_promised_machines(service: Service, time: Duration) -> Bool {
  every item in service.menu {
    if time < service.promised_until(item) { is_makeable(item, service.in_service) }
  }
}

spec fn is_makeable_without(item: Item, machines: Set<Text>, spared: Str) -> Bool {
  every choices in item.needs {
    any machine in choices { machine != spared and machines.has(machine) }
  }
}

fn can_make(item: Item, machines: Set<Text>) -> Bool {
  claim result == is_makeable(item, machines)

  item.needs.all(choices => choices.any(machine => machines.has(machine)))
}

fn can_make_without(item: Item, machines: Set<Text>, spared: Str) -> Bool {
  claim result == is_makeable_without(item, machines, spared)

  item.needs.all(choices => choices.any(machine => machine != spared and machines.has(machine)))
}

pub fn Service.new(kitchen: Kitchen) -> Service {
  claim result.menu == kitchen.menu and result.closes == kitchen.hours.closing_time()
  claim result.hours == kitchen.hours

  var machines = Set<Text>()
  for machine in kitchen.machines { machines.add(machine.name) }
  if not kitchen.menu.all(item => can_make(item, machines)) {
    panic("a checked menu names only real machines")
  }

  Service {
    menu: kitchen.menu,
    hours: kitchen.hours,
    closes: kitchen.hours.closing_time(),
    in_service: machines,
    switched_on: machines,
  }
}

// Time never goes back, or the restaurant could reopen with its machines off.
pub fn Service.advance_to(edit self, now: Duration) {
  claim @now == max(old @now, now)

  if now > @now { @now = now }
}

pub fn Service.is_open(self) -> Bool { @now < @closes }

pub fn Service.has_machines_for(self, item: Item) -> Bool { can_make(item, @in_service) }

// An item with no promise is promised until the start, which holds nothing.
pub fn Service.promised_until(self, item: Item) -> Duration {
  claim if item.core { result == @closes }
  claim if not item.core and item.until is some(until) { result >= @hours.elapsed_at(until) }

  if item.core { return @closes }
  in_file = item.until.map(until => @hours.elapsed_at(until)) else 0s
  max(in_file, @kept_until.get(item.name) else 0s)
}

// Promises an item until this time. Like an order, a request goes by when it was made.
pub fn Service.keep(edit self, name: Str, until: Duration, asked_at: Duration) -> KeepVerdict {
  // A request for an item that's still on sale is granted, if its time is in range.
  claim (result is :promised(_))
    == (asked_at < until <= @closes
      and (any item in @menu { item.name == name })
      and every item in @menu {
        if item.name == name { is_makeable(item, @in_service) }
      })

  // The answer is the later of the two times, and it's the promise that stands from now on.
  claim if result is :promised(time) {
    @menu.first_where(each => each.name == name) is some(asked)
      and time == max(until, (old self).promised_until(asked))
      and time == @promised_until(asked)
  } else {
    identical(self, old self)
  }

  // No other item's promise moves.
  claim every item in @menu {
    item.name == name or @promised_until(item) == (old self).promised_until(item)
  }

  item = @menu.first_where(each => each.name == name) else return :unknown_item
  if until <= asked_at or until > @closes { return :bad_time }
  if @menu.any(each => each.name == name and not can_make(each, @in_service)) {
    return :already_gone
  }

  @kept_until[name] = max(until, @kept_until.get(name) else 0s)
  :promised(@promised_until(item))
}

// Of the promises that run at this time, returns the longest that this machine's stop would break,
// or the first of those on the menu. If there's none, the machine can be spared.
fn Service.promise_needing(self, machine: Str, time: Duration) -> Promise? {
  claim every item in @menu {
    @promised_until(item) <= (result?.until else time)
      or is_makeable_without(item, @in_service, machine)
  }

  claim if result is some(promise) {
    time < promise.until and any item in @menu {
      promise.item == item.name
        and promise.until == @promised_until(item)
        and not is_makeable_without(item, @in_service, machine)
    }
  }

  var longest: Promise? = none
  for item in @menu {
    until = @promised_until(item)
    if until > (longest?.until else time) and not can_make_without(item, @in_service, machine) {
      longest = Promise { item: item.name, until }
    }
  }

  longest
}

// Returns the new order's number, or none if it's refused. It goes by when the order was placed,
// since the scheduler may have been held up, and only be hearing of it after closing time.
pub fn Service.accept(edit self, items: [Item], placed_at: Duration) -> Int? {
  // Nobody who comes before closing is turned away while their items can be made.
  claim (result is not none)
    == (placed_at < @closes and every item in items { is_makeable(item, @in_service) })
  claim identical(@in_service, old @in_service)

  // An accepted order is on record, with a machine for all that it needs.
  claim if result is some(number) {
    number == @accepted
      and number == old @accepted + 1
      and @open_orders.get(number) is some(order)
      and (every part in order.parts { @in_service.has(part.machine) })
      and pairs_off(order.parts, needs_of(items))
      and every at in 0..order.parts.size { order.uncooked.has(at) }
  }

  if placed_at >= @closes or not items.all(item => can_make(item, @in_service)) { return none }
  parts = share_out(items, @in_service, edit @busy_until, @now)
  @accepted += 1
  @open_orders[@accepted] = Order { uncooked: List.filled_by(parts.size, at => at), parts }
  @accepted
}

pub spec fn needs_of(items: [Item]) -> [(Name, [Name])] {
  items.flat_map(item => item.needs.map(choices => (item.name, choices)))
}

// Each need has a part of its own, so two burgers aren't cooked as one.
pub spec fn pairs_off(parts: [Part], needs: [(Name, [Name])]) -> Bool {
  parts.size == needs.size
    and every at, part in parts { part.item == needs[at].0 and needs[at].1.has(part.machine) }
}

// Gives each need to the machine that will be free first.
fn share_out(
  items: [Item],
  machines: Set<Text>,
  edit busy_until: Map<Text, Duration>,
  now: Duration,
) -> List<Part> {
  claim every part in result { machines.has(part.machine) }
  claim pairs_off(result, needs_of(items))

  var parts = List<Part>()
  for at, item in items {
    invariant pairs_off(parts, needs_of(items[..at]))

    for choices in item.needs {
      usable = choices.filter(name => machines.has(name))
      machine = usable.min_by(name => max(busy_until.get(name) else now, now))
        else panic("accept has checked that each need can be met")
      takes = item.minutes * 1m
      busy_until[machine] = max(busy_until.get(machine) else now, now) + takes
      parts.push(Part { item: item.name, machine, takes })
    }
  }

  parts
}

// Notes that a part is cooked. Returns true if it was the last one, so that the order is served.
pub fn Service.mark_cooked(edit self, number: Int, part: Int) -> Bool {
  // An order stays open for as long as any other part of it is uncooked.
  claim every other, order in old @open_orders {
    if other != number or any at in order.uncooked { at != part } {
      @open_orders.get(other) is some(kept)
        and kept.parts == order.parts
        and every at in order.uncooked { kept.uncooked.has(at) or (other, at) == (number, part) }
    }
  }

  edit order = @open_orders.get(number) else return false
  order.uncooked.retain(at => at != part)
  if not order.uncooked.is_empty() { return false }
  @open_orders.swap_remove(number)
  true
}

// Stops giving orders to a machine, unless the core menu or a promise needs it.
pub fn Service.retire(edit self, machine: Str) -> Bool {
  claim if result { not @in_service.has(machine) } else { @in_service == old @in_service }
  claim every other in old @in_service { other == machine or @in_service.has(other) }
  claim if @now >= @closes { result == (old @in_service).has(machine) }

  // A machine is only held for a promise that its stop would break.
  claim if not result and @in_service.has(machine) {
    any item in @menu {
      @now < @promised_until(item) and not is_makeable_without(item, @in_service, machine)
    }
  }

  if not @in_service.has(machine) { return false }
  if @is_open() and @promise_needing(machine, @now) is not none { return false }
  @in_service.swap_remove(machine)
  true
}

// Retires a machine on request. That goes by when it was asked for, since orders that were placed
// after that, under a promise that has since ended, may not have been heard yet.
pub fn Service.stop(edit self, machine: Str, asked_at: Duration) -> StopVerdict {
  spec judged_at = min(asked_at, old @now)

  // A request is granted just when every promise that ran then can do without the machine.
  claim (result is :stopped)
    == ((old @in_service).has(machine) and every item in @menu {
      if judged_at < @promised_until(item) { is_makeable_without(item, old @in_service, machine) }
    })

  // It stops that machine and no other. Rule 12: one that's refused changes nothing.
  claim if result is :stopped {
    identical(self, Service { ..old self, in_service: @in_service })
      and not @in_service.has(machine)
      and every other in old @in_service { other == machine or @in_service.has(other) }
  } else {
    identical(self, old self)
  }

  // Rules 1 and 9: no customer who came after the request loses a core or promised item to it.
  claim every item in @menu {
    if asked_at < @promised_until(item) and is_makeable(item, old @in_service) {
      is_makeable(item, @in_service)
    }
  }

  if not @in_service.has(machine) { return :not_in_service }
  if @promise_needing(machine, min(asked_at, @now)) is some(promise) { return :needed(promise) }
  @in_service.swap_remove(machine)
  :stopped
}

// Returns true, just once, when a retired machine may be switched off.
pub fn Service.shut_down(edit self, machine: Str) -> Bool {
  claim result
    == ((old @switched_on).has(machine)
      and not @in_service.has(machine)
      and every _, order in @open_orders {
        every part in order.parts { part.machine != machine }
      })

  claim if result { not @switched_on.has(machine) }

  if @in_service.has(machine) or not @switched_on.has(machine) { return false }
  if @open_orders.any((_, order) => order.parts.any(part => part.machine == machine)) {
    return false
  }

  @switched_on.swap_remove(machine)
  true
}
