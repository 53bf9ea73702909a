// A whole game, and the moves that a steward can make in it.
import json { Json }
import ./bargain { appraise, grace_cost, is_hedged, reckoning, refusal_cost }
import ./calendar { Day, day_of_season, horizon, last_day, season_length, season_of }
import ./charter {
  are_ended_by_leaving_office, are_settled, as_pencilled, due_day, in_bay, is_broken_by, is_entered,
  is_graced, is_released, may_be_released, may_have_grace,
}
import ./clerk { Clash, clashes_on, is_real, misses_none }
import ./evidence { is_truthful }
import ./hall { Bay, ByBay, Levers, Village, by_bay }
import ./ledger { Ledger, is_faithful }
import ./loyalty { Loyalties }
import ./petitions { Petition, petitions_on }
import ./plan { Plan, as_coal_allows }
import ./promise { Played, Pledge, Promise, Worth }
import ./terms { Terms }
import ./weather { Cloud, clouds_after_night, wind_on }
import ./wording { sentence }

pub type Fate = served | deposed(by: Village) | abdicated
pub type Phase = morning | evening | over(Fate)

// What the clerk writes down about a day. `before` is the loyalty just before it was played.
pub data Entry { played: Played, before: Loyalties, after: Loyalties, unheard: Int, tithe: Int }

// Why a move isn't allowed.
pub type MoveError =
  | out_of_turn
  | worthless
  | too_far_off
  | no_coal
  | favor_spent
  | no_grace
  | unwarned

pub type Reign {
  pub readonly seed: Int,
  pub readonly day: Day = 1,
  pub readonly phase: Phase = :morning,
  pub readonly ledger: Ledger,
  pub readonly audience: List<Petition>,
  pub readonly clouds: ByBay<Cloud>,
  pub readonly levers: ByBay<Levers>,
  pub readonly coal: Int,
  pub readonly loyalties: Loyalties = Loyalties {},
  pub readonly refusals: Int = 0,  // How many petitioners have been turned away.
  pub readonly plan: Plan = Plan {},
  pub readonly diary: List<Entry> = [],
}
  claim if @phase == :morning {
    @ledger.days_played == @day - 1 and fuel_for(@levers) <= @coal
  }
  claim if @phase == :evening { @ledger.days_played == @day }
  claim @coal >= 0
  claim @diary.size == @ledger.days_played
  claim every i, entry in @diary { entry.played.day == i + 1 }
  // However a reign ends, every promise has ended with it.
  claim if @phase is :over(_) {
    every promise in @ledger.promises { not promise.is_open() }
  }
  // No move gets round the ledger's rule by swapping in another ledger.
  claim every method {
    @ledger.promises.size >= (old @ledger.promises).size
      and every i, before in old @ledger.promises { is_faithful(before, @ledger.promises[i]) }
  }
  // Only the moves that are named here can touch the promises, or what they're judged by.
  claim every method except [play_day] {
    @ledger.days_played == old @ledger.days_played and @diary == old @diary
  }
  claim every method except [
    seal,
    beg_release,
    beg_grace,
    play_day,
    pass_night,
    abdicate,
    leave_office,
  ] { @ledger.promises == old @ledger.promises }
  claim every method except [beg_grace] {
    every i, before in old @ledger.promises { due_day(@ledger.promises[i]) == due_day(before) }
  }
  claim every method except [set_levers, pass_night] { @levers == old @levers }
  claim every method except [pass_night] { @day == old @day and @clouds == old @clouds }
  claim every method except [pencil, rub_out_plan] { @plan == old @plan }
  // No move makes the ledger say something that the diary doesn't bear out.
  claim every method {
    if is_truthful(old self) { is_truthful(self) }
  }
  // A move that's refused changes nothing.
  claim every pub method {
    if fails { identical(self, old self) }
  }

pub Reign is Json

pub fn Reign.new(seed: Int) -> Reign {
  claim is_truthful(result)

  Reign {
    seed,
    ledger: Ledger(),
    audience: petitions_on(seed, 1, Ledger()),
    clouds: ByBay { west: 3, middle: 1, east: 1 },
    levers: by_bay(_ => Levers {}),
    coal: 6,
  }
}

pub fn fuel_for(levers: ByBay<Levers>) -> Int {
  Int(levers.west.is_lit) + Int(levers.middle.is_lit) + Int(levers.east.is_lit)
}

pub fn Reign.today(self) -> Played { Played { day: @day, clouds: @clouds, levers: @levers } }

pub fn Reign.clouds_tomorrow(self) -> ByBay<Cloud> {
  clouds_after_night(season_of(@day), @clouds, @levers, wind_on(@seed, @day))
}

pub fn Reign.set_levers(edit self, bay: Bay, setting: Levers) {
  spec others_lit = Bay.all.count(other => other != bay and in_bay(other, old @levers).is_lit)
  claim succeeds == (old @phase == :morning and others_lit + Int(setting.is_lit) <= @coal)
  claim if succeeds { in_bay(bay, @levers) == setting }
  claim every other: Bay {
    other == bay or in_bay(other, @levers) == in_bay(other, old @levers)
  }

  if @phase != :morning { fail MoveError.out_of_turn }
  levers = by_bay(other => if other == bay { setting } else { @levers.at(other) })
  if fuel_for(levers) > @coal { fail MoveError.no_coal }
  @levers = levers
}

// Whether it's morning, and this furnace can't be lit because the others have all the coal.
pub fn Reign.has_no_coal_for(self, bay: Bay) -> Bool {
  spec others_lit = Bay.all.count(other => other != bay and in_bay(other, @levers).is_lit)
  claim result == (@phase == :morning and others_lit + 1 > @coal)

  @phase == :morning and not @levers.at(bay).is_lit and fuel_for(@levers) >= @coal
}

// Only a later day can be pencilled, since today's settings are the real levers.
pub fn Reign.pencil(edit self, day: Day, bay: Bay, setting: Levers) {
  // Pencilling costs nothing, and isn't refused for want of coal.
  claim identical(self, Reign { ..old self, plan: @plan })
  claim succeeds == (@phase is :morning | :evening and @day < day <= horizon(@day))
  claim if succeeds { in_bay(bay, @plan.days[day - 1]) == setting }
  claim every i, before in old @plan.days {
    every other: Bay {
      (i == day - 1 and other == bay) or in_bay(other, @plan.days[i]) == in_bay(other, before)
    }
  }

  if @phase is :over(_) or day <= @day { fail MoveError.out_of_turn }
  if day > horizon(@day) { fail MoveError.too_far_off }
  @plan.for_day(day).at(bay) = setting
}

pub fn Reign.rub_out_plan(edit self) {
  claim identical(self, Reign { ..old self, plan: @plan })
  claim succeeds == (@phase is :morning | :evening)
  claim every i in 0..@day { @plan.days[i] == (old @plan).days[i] }
  claim if succeeds {
    every i in @day..24 {
      every bay: Bay {
        in_bay(bay, @plan.days[i]) == Levers { is_open: false, is_lit: false }
      }
    }
  }

  if @phase is :over(_) { fail MoveError.out_of_turn }
  @plan.rub_out_after(@day)
}

// Whether this furnace was pencilled in for this morning, lacked the coal, and is still cold.
pub fn Reign.is_left_cold(self, bay: Bay) -> Bool {
  spec wanted = @plan.days[@day - 1]
  spec was_short = as_pencilled(bay, wanted, @coal) != in_bay(bay, wanted)
  claim result == (@phase == :morning and was_short and not in_bay(bay, @levers).is_lit)

  pencilled = @plan.for_day(@day)
  @phase == :morning
    and pencilled.at(bay).is_lit
    and not as_coal_allows(pencilled, @coal).at(bay).is_lit
    and not @levers.at(bay).is_lit
}

// Returns the pledge that these terms would make. The page shows it before it's sealed.
pub fn Reign.draft(self, petition: Petition, terms: Terms) -> Pledge? {
  claim if result is some(pledge) {
    pledge.holder == petition.person
      and pledge.terms == terms
      and pledge.words == sentence(terms, petition.person.village, @ledger)
  }

  Pledge {
    holder: petition.person,
    terms,
    words: sentence(terms, petition.person.village, @ledger),
    worth: try Worth.of(appraise(petition.ask, terms, @day)),
    is_hedged: is_hedged(petition.ask, terms),
  }
}

fn Reign.place_in_line(self, petition: Petition) -> Int {
  if @phase != :morning { fail MoveError.out_of_turn }
  @audience.find(petition) else fail MoveError.out_of_turn
}

// Whether this petitioner, and nobody else, has left the line.
spec fn is_answered(petition: Petition, before: [Petition], now: [Petition]) -> Bool {
  any i, waiting in before { waiting == petition and now == before[..i] + before[i + 1..] }
}

pub fn Reign.seal(edit self, petition: Petition, terms: Terms) {
  // What goes in the ledger is the draft that the steward read, word for word.
  claim if succeeds {
    (old self).draft(petition, terms) is some(drafted)
      and is_entered(old @ledger.promises, @ledger.promises, drafted, @day)
  }

  claim if succeeds { is_answered(petition, old @audience, @audience) }

  // Whoever is waiting can be promised just what they ask, if that's in reach and has no condition.
  spec is_waiting = old @phase == :morning and (old @audience).has(petition)
  claim if is_waiting and terms == petition.ask and terms.condition is none {
    succeeds == (@day <= terms.deadline <= horizon(@day))
  }

  place = @place_in_line(petition)
  if terms.deadline > horizon(@day) { fail MoveError.too_far_off }
  pledge = @draft(petition, terms) else fail MoveError.worthless
  @ledger.make(pledge)
  @loyalties.shift(petition.person.village, pledge.worth)
  _ = @audience.remove(place)
}

pub fn Reign.refuse(edit self, petition: Petition) {
  claim succeeds == (old @phase == :morning and (old @audience).has(petition))
  claim if succeeds { is_answered(petition, old @audience, @audience) }

  _ = @audience.remove(@place_in_line(petition))
  @loyalties.shift(petition.person.village, -refusal_cost)
  @refusals += 1
}

// Each village will let the steward off one promise in a reign.
fn Reign.has_favor(self, village: Village) -> Bool {
  not @ledger.promises.any(
    promise => promise.village() == village and promise.status is :ended(:released, _)
  )
}

pub fn Reign.can_beg_release(self, number: Int) -> Bool {
  claim result
    == (@phase == :morning
      and 1 <= number <= @ledger.promises.size
      and may_be_released(@ledger.promises[number - 1], @ledger.promises))

  promise = @ledger.find(number) else return false
  @phase == :morning and promise.is_open() and @has_favor(promise.village())
}

pub fn Reign.beg_release(edit self, number: Int) {
  claim succeeds == (old self).can_beg_release(number)
  claim if succeeds {
    is_released(old @ledger.promises, @ledger.promises, number, @day)
  }

  if @phase != :morning { fail MoveError.out_of_turn }
  pledge = copy (@ledger.find(number) else fail MoveError.out_of_turn).pledge
  if not @has_favor(pledge.holder.village) { fail MoveError.favor_spent }
  @ledger.release(number)
  @loyalties.shift(pledge.holder.village, reckoning(pledge, :released))
}

pub fn Reign.can_beg_grace(self, number: Int) -> Bool {
  claim result
    == (@phase == :morning
      and 1 <= number <= @ledger.promises.size
      and may_have_grace(@ledger.promises[number - 1], @day))

  @phase == :morning and @ledger.can_grant_grace(number, horizon(@day))
}

pub fn Reign.beg_grace(edit self, number: Int) {
  claim succeeds == (old self).can_beg_grace(number)
  claim if succeeds { is_graced(old @ledger.promises, @ledger.promises, number) }

  // It costs loyalty in the holder's village, and nothing else in the reign is touched.
  claim identical(self, Reign { ..old self, ledger: @ledger, loyalties: @loyalties })
  claim if succeeds {
    every i, before in old @loyalties.levels {
      is_holder = i == Int(@ledger.promises[number - 1].pledge.holder.village)
      @loyalties.levels[i] == (if is_holder { max(before - 3, 0) } else { before })
    }
  }

  // The harm to rule out is paying for nothing. However today is played, it can't break this
  // promise.
  claim if succeeds {
    every played: Played {
      if played.day == @day { not is_broken_by(@ledger.promises[number - 1], played) }
    }
  }

  if not @can_beg_grace(number) { fail MoveError.no_grace }
  @ledger.grant_grace(number)
  @loyalties.shift(@ledger.promises[number - 1].village(), -grace_cost)
}

pub fn Reign.clashes_today(self) -> List<Clash> {
  claim misses_none(result, @ledger.promises, @day)
  claim every clash in result { is_real(clash, @ledger.promises, @day) }

  clashes_on(@ledger.promises, @day).filter(clash => clash.is_certain)
}

// `heard` has the clashes that the steward has been shown.
pub fn Reign.play_day(edit self, heard: [Clash]) {
  claim succeeds == (old @phase == :morning and heard == (old self).clashes_today())

  // The promises are judged by the levers that the steward set and the morning's clouds, and those
  // are what the diary records.
  spec as_set = Played { day: old @day, clouds: old @clouds, levers: old @levers }
  claim if succeeds {
    are_settled(old @ledger.promises, @ledger.promises, as_set) and @phase == :evening
  }

  claim if succeeds {
    @diary.last() is some(newest) and newest.played == as_set and @diary == old @diary + [newest]
  }

  // No day is played until the clerk has warned of each pair of promises that are opposed on it.
  claim if succeeds { misses_none(heard, old @ledger.promises, @day) }

  if @phase != :morning { fail MoveError.out_of_turn }
  if heard != @clashes_today() { fail MoveError.unwarned }

  played = @today()
  @ledger.settle(played)
  entry = write_up(played, @loyalties, @ledger.settled_on(@day), @audience)
  @loyalties = entry.after
  @coal += entry.tithe - fuel_for(@levers)
  @refusals += entry.unheard
  @audience.clear()
  @diary.push(entry)
  @phase = :evening
}

// Whoever is still waiting when the day is played takes that as a refusal.
fn write_up(played: Played, before: Loyalties, ended: [Promise], unheard: [Petition]) -> Entry {
  var after = before
  for petition in unheard { after.shift(petition.person.village, -refusal_cost) }
  after.reckon(played, ended)
  tithe = if is_tithe_day(played.day) { after.tithe() } else { 0 }
  Entry { played, before, after, unheard: unheard.size, tithe }
}

pub fn is_tithe_day(day: Day) -> Bool { day_of_season(day) == season_length and day < last_day }

// Returns how the reign ends tonight, if it does.
pub fn Reign.fate_tonight(self) -> Fate? {
  if @loyalties.rebel() is some(village) { return :deposed(village) }
  if @day == last_day { :served } else { none }
}

// Overnight the clouds gather and drift, and the levers are set as they were pencilled.
pub fn Reign.pass_night(edit self) {
  spec is_the_end = old @day == 24 or (old @loyalties).levels.has(0)
  claim succeeds == (old @phase == :evening)
  claim if succeeds and is_the_end {
    @phase is :over(_)
      and @day == old @day
      and are_ended_by_leaving_office(old @ledger.promises, @ledger.promises, @day)
  }

  claim if succeeds and not is_the_end {
    @phase == :morning and @day == old @day + 1 and @ledger.promises == old @ledger.promises
  }

  claim if succeeds and not is_the_end {
    every bay: Bay {
      in_bay(bay, @levers) == as_pencilled(bay, @plan.days[@day - 1], @coal)
    }
  }

  claim @coal == old @coal

  // A steward who sees the year out isn't blamed for anything by leaving.
  claim if old @day == 24 { @ledger.promises == old @ledger.promises }

  if @phase != :evening { fail MoveError.out_of_turn }
  if @fate_tonight() is some(fate) { return @leave_office(fate) }

  @clouds = @clouds_tomorrow()
  @day += 1
  @levers = as_coal_allows(@plan.for_day(@day), @coal)
  @audience = petitions_on(@seed, @day, @ledger)
  @phase = :morning
}

pub fn Reign.abdicate(edit self) {
  claim succeeds == (old @phase == :morning)
  claim if succeeds {
    @phase == :over(:abdicated)
      and are_ended_by_leaving_office(old @ledger.promises, @ledger.promises, @day)
  }

  if @phase != :morning { fail MoveError.out_of_turn }
  @leave_office(:abdicated)
}

// Every reign ends here, whether the steward abdicates, is deposed or has served the year.
fn Reign.leave_office(edit self, fate: Fate) {
  left_open = @ledger.promises.filter(promise => promise.is_open()).map(promise => promise.number)
  @ledger.leave_office(@day)
  @loyalties.reckon_leaving_office(
    @ledger.promises.filter(promise => left_open.has(promise.number))
  )
  @audience.clear()
  @phase = :over(fate)
}
