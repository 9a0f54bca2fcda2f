// The front of house: takes orders, and winds the machines down as the timetable and Service allow.
import time { TimeOfDay }
import ./floor { Floor, Ticket }
import ./journal { Journal }
import ./kitchen { Item, Kitchen, Name }
import ./plan
import ./service { Service, is_makeable, needs_of, pairs_off }
import ./timetable { Timetable, is_no_earlier }

// When an item went off the menu before closing, and how many orders have asked for it since.
pub data Loss { at: Duration, orders_refused: Int = 0 }

pub type Front {
  pub readonly service: Service,
  pub readonly refused: Int = 0,
  pub readonly losses: Map<Text, Loss> = Map(),
  timetable: Timetable,
  has_announced_closing: Bool = false,
}
  // Rule 13: no stop is ever brought forward.
  claim every method { is_no_earlier(@timetable, old @timetable) }
  // Every hold is in the timetable already, so its times are the ones that the machines will go at.
  claim every item in @service.menu {
    if @service.now < min(@service.promised_until(item), @service.closes) {
      @timetable.keeps_promise(item, @service)
    }
  }

pub fn Front.new(kitchen: Kitchen) -> Front {
  service = Service.new(kitchen)
  Front { service, timetable: Timetable.new(plan.stops_before_holding(kitchen), service) }
}

pub fn Front.advance_to(edit self, now: Duration) { @service.advance_to(now) }

// The menu's item for each name that it has.
spec fn items_named(menu: [Item], names: [Text]) -> [Item] {
  claim every item in result { menu.has(item) }

  names.filter_map(name => menu.first_where(item => item.name == name))
}

// Each name is on the menu, and its item can still be made.
pub spec fn is_on_sale(service: Service, names: [Text]) -> Bool {
  wanted = items_named(service.menu, names)
  wanted.size == names.size and every item in wanted { is_makeable(item, service.in_service) }
}

pub fn Front.take_order(edit self, names: [Text], placed_at: Duration, edit journal: Journal) {
  spec wanted = items_named((old @service).menu, names)
  spec latest = (old @service).accepted

  // Rules 1 and 9: nobody who comes before closing is turned away while their items are on sale.
  claim if placed_at < @service.closes and is_on_sale(old @service, names) {
    @service.accepted == latest + 1
  }

  // A ticket only goes to a machine that's on and taking orders.
  claim before Floor.cook(ticket) { (old @service).in_service.has(ticket.part.machine) }

  // An order is taken whole or not at all, with a ticket for each need of each item.
  claim if @service.accepted == latest {
    Floor.cook never called
  } else {
    wanted.size == names.size and Floor.cook.calls.size == needs_of(wanted).size
  }

  // Rule 2: the tickets are the parts on record, which keep their machines on until they're cooked.
  claim if Floor.cook.calls.size > 0 {
    @service.open_orders.get(latest + 1) is some(order)
      and pairs_off(order.parts, needs_of(wanted))
      and every at, call in Floor.cook.calls {
        ticket = call.args.ticket
        ticket.order == latest + 1
          and ticket.position == at
          and order.parts.get(at) == ticket.part
          and order.uncooked.has(at)
      }
  }

  now = @service.now
  var items = List<Item>()
  for at, name in names {
    invariant items == items_named(@service.menu, names[..at]) and items.size == at

    item = @service.menu.first_where(each => each.name == name)
      else return journal.add(now, "there's no {name} on the menu, so that order wasn't taken")
    items.push(item)
  }

  number = @service.accept(items, placed_at) else {
    @count_refusal(names, placed_at)
    return journal.add(now, "order refused ({names.join(", ")}): {@why_refused(items, placed_at)}")
  }

  journal.add(now, "order {number} accepted: {names.join(", ")}")
  parts = @service.open_orders[number].parts
  for position, part in parts { Floor.cook(Ticket { order: number, position, part }) }

  // No machine will ever report on an order that needs none, such as a bottle of water.
  if parts.is_empty() { @mark_cooked(number, 0, edit journal) }
}

fn Front.count_refusal(edit self, names: [Text], placed_at: Duration) {
  @refused += 1
  if placed_at >= @service.closes { return }
  for name in Set.of(names) {
    if edit @losses.get(name) is some(loss) { loss.orders_refused += 1 }
  }
}

fn Front.why_refused(self, items: [Item], placed_at: Duration) -> Text {
  if placed_at >= @service.closes { return "we're closed" }
  gone = items.filter(item => not @service.has_machines_for(item)).map(item => copy item.name)
  "no more {Set.of(gone).keys().join(" or ")} tonight"
}

pub fn Front.keep(
  edit self,
  name: Str,
  until: TimeOfDay,
  asked_at: Duration,
  edit journal: Journal,
) {
  claim Service.keep(_, name, @service.hours.elapsed_at(until), asked_at) called
  claim before Service.keep(service, _, _, _) { identical(service, old @service) }

  hours = @service.hours
  wanted = hours.elapsed_at(until)
  verdict = @service.keep(name, wanted, asked_at)
  if verdict is :promised(_) {
    @timetable.hold_for(@service.menu.filter(item => item.name == name), @service, asked_at)
  }

  line = match verdict {
    :unknown_item => "can't keep {name}: it isn't on the menu"
    :bad_time => "can't keep {name}: {hours.clock(wanted)} isn't between now and closing"
    :already_gone => "can't keep {name}: it's already off the menu"
    :promised(time) => "{name} is promised until {hours.clock(time)}"
  }

  journal.add(@service.now, line)
}

// Stops a machine without waiting for its planned time. `wind_down` switches it off, like any
// other.
pub fn Front.stop(edit self, machine: Str, asked_at: Duration, edit journal: Journal) {
  claim Service.stop(_, machine, asked_at) called
  claim before Service.stop(service, _, _) { identical(service, old @service) }

  // Rule 12: a request that stops nothing changes nothing.
  claim if @service.in_service == (old @service).in_service { identical(self, old self) }

  verdict = @service.stop(machine, asked_at)
  if verdict is :stopped {
    served =
      @service.menu.filter(item => item.needs.any(choices => choices.any(name => name == machine)))
    @timetable.hold_for(served, @service, asked_at)
  }

  line = match verdict {
    :not_in_service if @timetable.stops.has(machine) =>
      "can't stop {machine}: it has already stopped"
    :not_in_service => "can't stop {machine}: there's no such machine"
    :needed(promise) =>
      "can't stop {machine}: {promise.item} needs it until {@service.hours.clock(promise.until)}"
    :stopped => stop_line(machine, note_losses(@service, asked_at, edit @losses))
  }

  journal.add(@service.now, line)
}

pub fn Front.mark_cooked(edit self, order: Int, position: Int, edit journal: Journal) {
  if @service.mark_cooked(order, position) { journal.add(@service.now, "order {order} served") }
}

// Retires the machines whose time has come, and switches off those that have finished their orders.
// Call it after a round's orders and requests, which may have been made before that time.
pub fn Front.wind_down(edit self, edit journal: Journal) {
  // Rule 13: a machine stops just when its time has come.
  claim every machine, stop in @timetable.stops {
    @service.in_service.has(machine)
      == ((old @service).in_service.has(machine) and @service.now < stop.at)
  }

  if not @service.is_open() and not @has_announced_closing {
    @has_announced_closing = true
    journal.add(@service.now, "the restaurant is closed")
  }

  for _, stop in @timetable.stops {
    invariant every machine, other in @timetable.stops {
      @service.in_service.has(machine)
        == ((old @service).in_service.has(machine)
          and (_rest.has(machine) or @service.now < other.at))
    }

    if stop.at <= @service.now and @service.retire(stop.machine) {
      gone = note_losses(@service, @service.now, edit @losses)
      journal.add(@service.now, stop_line(stop.machine, gone))
    }

    if @service.shut_down(stop.machine) { Floor.switch_off(stop.machine) }
  }
}

// Notes the items that have just gone off the menu, with a stop at this time, and returns them.
fn note_losses(service: Service, at: Duration, edit losses: Map<Text, Loss>) -> List<Name> {
  gone = service.menu
    .filter(
      item => at < service.closes
        and not service.has_machines_for(item)
        and not losses.has(item.name)
    )
    .map(item => copy item.name)
  for name in gone { losses[name] = Loss { at } }
  gone
}

fn stop_line(machine: Str, gone: [Name]) -> Text {
  loss = if gone.is_empty() { "" } else { " (off the menu: {gone.join(", ")})" }
  "{machine} takes no more orders{loss}"
}
