// One flight, from its gate at home to wherever it ends up. Fuel is counted in minutes of flying.
import ./aircraft { Weight }
import ./clock { Minute }
import ./map { Point, airport }
import ./places { Alternate, Home }
import ./runway { Direction, Slot, final_minutes }
import ./stacks { Hold, Stack }

// The fuel that a plane must still have when it reaches its alternate.
pub const reserve = 30

// What the way round by a stack and a gate typically adds to the straight line.
const routing_minutes = 5

// A line of the timetable. `extra_fuel` is what the plane carries for holding.
pub data Plan {
  callsign: Text,
  weight: Weight,
  home: Home,
  alternate: Alternate,
  departs: Minute,
  extra_fuel: Size,
}

pub fn Plan.trip_minutes(self) -> Int { @home.position.minutes_to(airport) + routing_minutes }

// Returns the fuel that it takes to reach the alternate from `position`, with the reserve left.
// Even from overhead, it takes a minute to land.
pub fn Plan.fuel_to_divert(self, position: Point) -> Int {
  max(position.minutes_to(@alternate.position), 1) + reserve
}

// Returns the fuel that it takes to reach the runway from `position` by the nearer gate, and still
// be able to divert from there. It goes by distance alone, whatever the weather and the policy.
fn Plan.fuel_to_land(self, position: Point) -> Int {
  to_gate =
    min(position.minutes_to(Direction.eastward.gate), position.minutes_to(Direction.westward.gate))
  to_gate + final_minutes + @fuel_to_divert(airport)
}

// Returns whether this much fuel would take the plane from `square` to either gate and four squares
// down the final, and leave it enough to go on to its alternate with 30 minutes in reserve.
pub spec fn Plan.can_land_from(self, square: Point, fuel: Int) -> Bool {
  opaque
  range = fuel - 4 - airport.minutes_to(@alternate.position) - 30
  square.minutes_to(Point { x: -4, y: 0 }) <= range
    or square.minutes_to(Point { x: 4, y: 0 }) <= range
}

// Where a plane lands if it diverts.
pub type Refuge = alternate | home

pub fn Plan.position_of(self, refuge: Refuge) -> Point {
  match refuge {
    :alternate => @alternate.position
    :home => @home.position
  }
}

pub fn Plan.name_of(self, refuge: Refuge) -> Str {
  match refuge {
    :alternate => @alternate.title
    :home => @home.title
  }
}

pub type DiversionReason = short_of_fuel | stacks_full | on_order(Refuge)

pub table DiversionReason.label(self) -> Str {
  :short_of_fuel => "short of fuel"
  :stacks_full   => "stacks full"
  :on_order(_)   => "on your order"
}

pub fn DiversionReason.refuge(self) -> Refuge {
  if self is :on_order(refuge) { refuge } else { :alternate }
}

pub type Phase =
  | at_home
  | inbound
  | holding(Hold)
  | cleared(Slot)
  | diverting(DiversionReason)
  | landed(Slot)
  | diverted(DiversionReason)
  | canceled

// Returns whether the plane is in the air, and still means to land here.
pub fn Phase.is_arriving(self) -> Bool { self is :inbound | :holding(_) | :cleared(_) }

pub fn Phase.is_airborne(self) -> Bool { @is_arriving() or self is :diverting(_) }

pub fn Phase.is_finished(self) -> Bool { self is :landed(_) | :diverted(_) | :canceled }

// Returns the slot that the plane has been given, or has used.
pub fn Phase.slot(self) -> Slot? {
  // **Gaps** rests on this, and would say nothing of a slot that it left out.
  claim if self is :cleared(slot) { result == slot }
  claim if self is :landed(slot) { result == slot }

  if self is :cleared(slot) | :landed(slot) { slot } else { none }
}

// Only a plane that the player has sent back diverts to anywhere but its alternate.
pub spec fn Plan.diversion_airport(self, phase: Phase) -> Point {
  is_sent_back = phase is :diverting(:on_order(:home)) | :diverted(:on_order(:home))
  if is_sent_back { @home.position } else { @alternate.position }
}

pub type Flight {
  pub readonly plan: Plan,
  pub readonly phase: Phase = :at_home,
  pub readonly position: Point,
  pub readonly fuel: Int,
  // The earliest time that it may leave home. Once it has left, this is when it did.
  pub readonly leaves: Minute,
  // When it first joined a stack. It keeps its place in the queue after a go-around or an order.
  pub readonly queued_at: Minute? = none,
  // The stack that the player has sent it to.
  pub readonly order: Stack? = none,
  // The player sent it out of a stack, and it hasn't joined one since. This can outlast the order.
  pub readonly is_between_stacks: Bool = false,
  // A plane waits in a stack, between stacks, or inbound after its trip should have ended.
  pub readonly minutes_waited: Size = 0,
  pub readonly fuel_burned_waiting: Size = 0,
}
  // **Fuel.** Wherever a plane is, it can reach its alternate, or its home once it has been sent
  // back, and still have half an hour's fuel.
  claim @fuel - @position.minutes_to(@plan.diversion_airport(@phase)) >= 30
  // Until it's down there, it has the fuel for another minute too.
  claim @phase is :diverted(_) or @fuel > 30
  // It sets out with the fuel to land here.
  claim if @phase is :at_home { @plan.can_land_from(@position, @fuel) }
  // A flight ends at the airport that its outcome names.
  claim if @phase is :diverted(_) { @position == @plan.diversion_airport(@phase) }
  claim if @phase is :landed(_) { @position == airport }
  // **Gaps.** A slot has the weight of the plane that uses it, so a heavy one gets its longer gap.
  claim if @phase is :cleared(slot) | :landed(slot) { slot.weight == @plan.weight }
  // No flight leaves before its time in the timetable.
  claim @leaves >= @plan.departs
  // **Orders.** Only an inbound plane has an order, or is between stacks.
  claim @phase is :inbound or (@order is none and not @is_between_stacks)

// Returns whether it's where it was, and has burned nothing since.
pub spec fn Flight.is_unflown_since(self, earlier: Flight) -> Bool {
  @position == earlier.position
    and @fuel == earlier.fuel
    and @minutes_waited == earlier.minutes_waited
    and @fuel_burned_waiting == earlier.fuel_burned_waiting
}

pub fn Flight.new(take plan: Plan) -> Flight {
  fuel = plan.trip_minutes() + plan.extra_fuel + plan.fuel_to_divert(airport)
  Flight { position: plan.home.position, fuel, leaves: plan.departs, plan }
}

// Returns the fuel that it can burn holding where it is, before it has to divert.
pub fn Flight.spare_fuel(self) -> Int {
  claim @plan.can_land_from(@position, @fuel - result)
  claim not @plan.can_land_from(@position, @fuel - result - 1)

  @fuel - @plan.fuel_to_land(@position)
}

// Returns whether it could fly straight to `fix`, and still have the fuel to land here. Even from
// overhead, it takes a minute to join a stack.
pub fn Flight.has_fuel_to_go_by(self, fix: Point) -> Bool {
  claim result == @can_land_by_way_of(fix)

  @fuel - max(@position.minutes_to(fix), 1) >= @plan.fuel_to_land(fix)
}

pub spec fn Flight.can_land_by_way_of(self, fix: Point) -> Bool {
  minutes = if @position == fix { 1 } else { @position.minutes_to(fix) }
  @plan.can_land_from(fix, @fuel - minutes)
}

// Returns whether it could fly straight home, and land with the reserve. Even from overhead, that
// takes a minute.
pub fn Flight.has_fuel_to_go_home(self) -> Bool {
  claim result == @can_get_home()

  @fuel - max(@position.minutes_to(@plan.home.position), 1) >= reserve
}

pub spec fn Flight.can_get_home(self) -> Bool {
  @fuel > 30 and @fuel - @position.minutes_to(@plan.home.position) >= 30
}

// Returns when it lands if it leaves at `leaves`, and doesn't have to hold.
pub fn Flight.expected(self) -> Minute { @leaves + @plan.trip_minutes() }

pub fn Flight.reschedule(edit self, leaves: Minute) {
  require @phase is :at_home and leaves >= @plan.departs

  @leaves = leaves
}

pub fn Flight.take_off(edit self, now: Minute) {
  require @phase is :at_home and now >= @leaves

  @phase = :inbound
  @leaves = now
}

pub fn Flight.cancel(edit self) {
  require @phase is :at_home

  @phase = :canceled
}

pub fn Flight.send_to(edit self, stack: Stack) {
  require @phase is :inbound | :holding(_)

  if @phase is :holding(_) { @is_between_stacks = true }
  @phase = :inbound
  @order = stack
}

pub fn Flight.drop_order(edit self) { @order = none }

// Puts the plane in a stack, or moves it to another level.
pub fn Flight.hold_at(edit self, hold: Hold, now: Minute) {
  require @phase is :inbound | :holding(_)

  @phase = :holding(hold)
  @order = none
  @is_between_stacks = false
  if @queued_at is none { @queued_at = now }
}

pub fn Flight.clear_to_land(edit self, slot: Slot) {
  require @phase is :holding(_) and slot.weight == @plan.weight

  @phase = :cleared(slot)
}

pub fn Flight.go_around(edit self) {
  require @phase is :cleared(_)

  @phase = :inbound
}

pub fn Flight.land(edit self, now: Minute) {
  :cleared(slot) = @phase else panic("it isn't cleared to land")
  if slot.time != now or @position != airport { panic("it missed its slot") }
  @phase = :landed(slot)
}

pub fn Flight.divert(edit self, reason: DiversionReason) {
  require @phase.is_arriving()
  proved require reason is not :on_order(:home) or @can_get_home()

  @phase = :diverting(reason)
  @order = none
  @is_between_stacks = false
}

// Flies toward `target` for the minute that ends at `now`, or circles there. If that would leave it
// short of fuel, it turns for its alternate instead. Holding in a storm burns double.
pub fn Flight.fly_toward(edit self, target: Point, is_in_storm: Bool, now: Minute) {
  require @phase.is_arriving()

  spec burn = if is_in_storm and (old @phase) is :holding(_) { 2 } else { 1 }
  spec fuel_left = (old @fuel) - burn
  spec next_position = (old @position).step_toward(target)
  spec has_enough = if (old @phase) is :cleared(_) {
    fuel_left - next_position.minutes_to((old @plan).alternate.position) >= 30 and fuel_left > 30
  } else {
    (old @plan).can_land_from(next_position, fuel_left)
  }

  // It goes on for exactly as long as it has enough fuel, and pays for every minute.
  claim if has_enough {
    @phase == old @phase and @position == next_position and @fuel == fuel_left
  } else {
    @phase is :diverting(:short_of_fuel) | :diverted(:short_of_fuel)
  }

  is_holding = @phase is :holding(_)
  burned = if is_holding and is_in_storm { 2 } else { 1 }
  next = @position.step_toward(target)

  // A cleared plane may be past its gate, and the controller has seen to its fuel for the runway.
  needed = if @phase is :cleared(_) { @plan.fuel_to_divert(next) } else { @plan.fuel_to_land(next) }
  if @fuel - burned < needed {
    @divert(:short_of_fuel)
    return @fly_to_refuge()
  }

  @position = next
  @fuel -= burned
  if is_holding or @is_between_stacks or (@phase is :inbound and now > @expected()) {
    @minutes_waited += 1
    @fuel_burned_waiting += burned
  }
}

// Flies for a minute toward its refuge, above the weather, and lands if that brings it there.
pub fn Flight.fly_to_refuge(edit self) {
  // Each minute takes it a minute closer, for a minute's fuel.
  spec goal = (old @plan).diversion_airport(old @phase)
  spec minutes_left = (old @position).minutes_to(goal)
  claim (@phase is :diverted(_)) == (minutes_left <= 1)
  claim @position.minutes_to(goal) == max(minutes_left - 1, 0)
  claim @fuel == old @fuel - 1

  :diverting(reason) = @phase else panic("it isn't diverting")
  target = @plan.position_of(reason.refuge())
  @position = @position.step_toward(target)
  @fuel -= 1
  if @position == target { @phase = :diverted(reason) }
}
