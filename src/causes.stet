// Traces the jumps of one step to the changes that probably caused them.
//
// A jump is followed up the tree to the movers, which are the elements that jumped inside their own
// parents. Each mover is then explained by what took or gave up room beside it.

import ./geometry { Axis, Region }
import ./step { Step }
import ./terms/blame { are_among, has_changed, have_happened }
import ./terms/frames { index_of }

// `moved` is for an element that jumped with no change nearby to account for it.
pub type Change = inserted | removed | resized | moved

pub data Cause {
  element: Text,
  change: Change,
  // How many pixels of room it took or gave up, or how far it moved.
  distance: Int,
}

// `is_seen` says which elements visibly jumped. The largest cause comes first.
pub fn trace_causes(step: Step, is_seen: [Bool]) -> List<Cause> {
  // Nothing is blamed for moving unless it jumped inside its own parent.
  claim every cause in result {
    if cause.change == :moved { names_a_mover(step, cause.element) }
  }

  claim have_happened(step.frames(), result)
  claim if shows_a_jump(step, is_seen, :down) or shows_a_jump(step, is_seen, :across) {
    not result.is_empty()
  }

  holders = holders_in(step)
  var findings = Findings {}
  findings.look_along(:down, step, is_seen, holders)
  findings.look_along(:across, step, is_seen, holders)
  var causes = copy findings.causes

  // What wraps to a new line jumps along both axes for one reason, so one explanation is enough.
  for at, group in findings.groups {
    invariant have_happened(step.frames(), causes)
    invariant not causes.is_empty() or (at == 0 and findings.explained.is_empty())

    leader = group.movers.first_where(mover => not findings.explained.has(mover)) else continue
    prove index_of(step.after.frame, step.after.element(leader).id) == leader
    prove has_changed(step.frames(), step.after.element(leader).id, :moved)
    causes.push(Cause {
      element: step.after.element(leader).id,
      change: :moved,
      distance: group.distance.abs(),
    })
  }

  merge_causes(causes, (a, b) => max(a, b))
}

type Findings {
  causes: List<Cause> = [],
  // The groups that those causes don't account for, and the movers that they do.
  groups: List<Group> = [],
  explained: Set<Int> = Set(),
}

spec fn Findings.are_sound(self, step: Step) -> Bool {
  have_happened(step.frames(), @causes)
    and (every cause in @causes { cause.change != :moved })
    and (every group in @groups {
      are_movers(step, group.movers) and not group.movers.is_empty()
    })
    and (@explained.is_empty() or not @causes.is_empty())
}

spec fn Findings.is_empty(self) -> Bool { @causes.is_empty() and @groups.is_empty() }

fn Findings.look_along(edit self, axis: Axis, step: Step, is_seen: [Bool], holders: [Int?]) {
  proved require @are_sound(step) and are_holders(step, holders)
  claim @are_sound(step)
  claim if shows_a_jump(step, is_seen, axis) or not (old self).is_empty() { not @is_empty() }

  var inquiry = Inquiry { step, axis }
  inquiry.gather_suspects(holders)
  for at, group in take find_groups(step, is_seen, holders, axis) {
    invariant every each in @groups { are_movers(step, each.movers) and not each.movers.is_empty() }
    invariant inquiry.has_blamed() or at == 0 or not @groups.is_empty()
    invariant inquiry.has_blamed() or not @causes.is_empty() or @explained.is_empty()

    if inquiry.explain_any(group.movers, holders) {
      @explained.extend(group.movers)
    } else {
      @groups.push(group)
    }
  }

  @causes.append(inquiry.verdict())
}

pub spec fn shows_a_jump(step: Step, is_seen: [Bool], axis: Axis) -> Bool {
  any index in 0..is_seen.size { is_seen[index] and step.has_jumped(index, axis) }
}

spec fn are_holders(step: Step, holders: [Int?]) -> Bool {
  every index, holder in holders { holder == step.frames().holder(index) }
}

spec fn are_movers(step: Step, indexes: [Int]) -> Bool {
  every index in indexes { step.has_own_jump(index) }
}

spec fn names_a_mover(step: Step, id: Str) -> Bool {
  any index, element in step.after.frame.elements { element.id == id and step.has_own_jump(index) }
}

// Makes one cause of those that name the same change to the same element, and puts the largest
// first.
pub fn merge_causes(causes: [Cause], combine_distances: fn(Int, Int) -> Int) -> List<Cause> {
  claim are_among(result, causes) and are_among(causes, result)

  var distances = Map<(Text, Change), Int>()
  for at, cause in causes {
    invariant every done in causes[..at] { distances.has((done.element, done.change)) }

    edit distance = distances.get_or_insert((cause.element, cause.change), 0)
    distance = combine_distances(distance, cause.distance)
  }

  var merged = List<Cause>()
  for (element, change), distance in distances { merged.push(Cause { element, change, distance }) }

  merged.sorted_by(cause => -cause.distance)
}

// Siblings that jumped by the same distance along an axis, in their order along it. They're taken
// to have the same cause.
type Group { distance: Int, movers: List<Int> }

spec fn Group.is_along(self, step: Step, axis: Axis) -> Bool {
  not @movers.is_empty() and every mover in @movers { step.has_own_jump_along(mover, axis) }
}

fn find_groups(step: Step, is_seen: [Bool], holders: [Int?], axis: Axis) -> List<Group> {
  proved require are_holders(step, holders)
  claim every group in result { group.is_along(step, axis) }
  claim if shows_a_jump(step, is_seen, axis) { not result.is_empty() }

  var movers = find_movers(step, is_seen, holders, axis)
  movers.sort_by_int(mover => step.after.extent(mover, axis).start)

  var groups = Map<(Int?, Int), Group>()
  for at, mover in movers {
    invariant every _, group in groups { group.is_along(step, axis) }
    invariant at == 0 or not groups.is_empty()

    distance = step.travel(mover, axis).own_jump
    groups.get_or_insert((holders[mover], distance), Group { distance, movers: [] }).movers
      .push(mover)
  }

  groups.values()
}

// Returns each element's nearest ancestor that's in both frames.
fn holders_in(step: Step) -> List<Int?> {
  claim are_holders(step, result)

  var holders = List<Int?>()
  for parent in step.after.parents {
    holder = if parent is some(index) and step.old_indexes[index] is none {
      holders[index]
    } else {
      parent
    }

    holders.push(holder)
  }

  holders
}

// A mover may be out of sight itself, so long as it carried something that isn't.
fn find_movers(step: Step, is_seen: [Bool], holders: [Int?], axis: Axis) -> List<Int> {
  proved require are_holders(step, holders)
  claim every mover in result { step.has_own_jump_along(mover, axis) }
  claim if shows_a_jump(step, is_seen, axis) { not result.is_empty() }

  var matters =
    List.filled_by(is_seen.size, at => is_seen[at] and not step.travel(at, axis).is_let_off)
  var movers = List<Int>()
  for index in reverse 0..is_seen.size {
    invariant if shows_a_jump(step, is_seen, axis) and movers.is_empty() {
      any at in 0..index {
        matters[at] and step.travels_along(axis).get(at) is some(each) and each.jump != 0
      }
    }

    if not matters[index] { continue }

    travel = step.travel(index, axis)
    if travel.own_jump != 0 { movers.push(index) }
    if travel.own_jump != travel.jump and holders[index] is some(holder) { matters[holder] = true }
  }

  movers.reversed()
}

// An element that took room along an axis, or gave some up if `growth` is negative.
type Suspect {
  element: Text,
  change: Change where it != :moved,
  growth: Int,
  // Where it was in whichever frame it was larger.
  region: Region,
  // Its index, if it's in both frames.
  index: Int?,
  is_blamed: Bool = false,
}

// The suspects along one axis, with parents before their children.
type Inquiry {
  step: read Step,
  axis: Axis,
  suspects: List<Suspect> = [],
  // Which of them are directly inside each element. The page is none.
  inside: Map<Int?, List<Int>> = Map(),
  // Which of them each resized element is.
  resized: Map<Int, Int> = Map(),
}
  claim every suspect in @suspects { has_changed(@step.frames(), suspect.element, suspect.change) }
  claim every suspect in @suspects {
    if suspect.is_blamed { suspect.growth != 0 }
  }
  claim every holder, contents in @inside {
    every inner in contents {
      0 <= inner < @suspects.size and every later in inner..@suspects.size {
        holder is none or @suspects[later].index != holder
      }
    }
  }

spec fn Inquiry.has_blamed(self) -> Bool {
  any suspect in @suspects { suspect.is_blamed }
}

// What came or went inside something else that did is left out, and so is what's fixed, which takes
// no room.
fn Inquiry.gather_suspects(edit self, holders: [Int?]) {
  proved require are_holders(@step, holders) and @inside.is_empty()
  claim identical(@step, old @step) and @axis == old @axis

  step = @step
  for index, element in step.after.frame.elements {
    invariant every holder, _ in @inside {
      if holder is some(at) { at < index }
    }

    if element.placement == :fixed { continue }

    region = element.rect.region()
    size = region.along(@axis).size()
    if step.old_indexes[index] is some(old_index) {
      old_region = step.before.element(old_index).rect.region()
      growth = size - old_region.along(@axis).size()
      if growth == 0 { continue }

      @resized[index] = @suspects.size
      larger = if growth > 0 { region } else { old_region }
      @add(holders[index], Suspect {
        element: element.id,
        change: :resized,
        growth,
        region: larger,
        index,
      })
    } else if step.after.parents[index] == holders[index] {
      @add(holders[index], Suspect {
        element: element.id,
        change: :inserted,
        growth: size,
        region,
        index: none,
      })
    }
  }

  for old_index, element in step.before.frame.elements {
    if step.new_indexes[old_index] is not none or element.placement == :fixed { continue }

    var holder: Int? = none
    if step.before.parents[old_index] is some(parent) {
      if step.new_indexes[parent] is none { continue }
      holder = step.new_indexes[parent]
    }

    region = element.rect.region()
    growth = -region.along(@axis).size()
    @add(holder, Suspect { element: element.id, change: :removed, growth, region, index: none })
  }
}

fn Inquiry.add(edit self, holder: Int?, take suspect: Suspect) {
  proved require has_changed(@step.frames(), suspect.element, suspect.change)
  proved require not suspect.is_blamed
  proved require if suspect.index is some(index) { holder != index and not @inside.has(index) }

  @inside.get_or_insert(holder, []).push(@suspects.size)
  @suspects.push(suspect)
}

// Where a suspect can be, from the likeliest to the least.
type Position = ahead | itself | behind | around

// Says whether the suspects account for any of some movers. Each is asked, since each may have its
// own suspects.
fn Inquiry.explain_any(edit self, movers: [Int], holders: [Int?]) -> Bool {
  proved require every mover in movers { @step.has_own_jump_along(mover, @axis) }
  claim if result or (old self).has_blamed() { @has_blamed() }

  var is_explained = false
  for mover in movers {
    if @explain(mover, holders[mover]) { is_explained = true }
  }

  is_explained
}

// Blames suspects for a mover's jump, and returns whether they account for it.
fn Inquiry.explain(edit self, mover: Int, holder: Int?) -> Bool {
  proved require @step.has_own_jump_along(mover, @axis)
  claim if result or (old self).has_blamed() { @has_blamed() }

  distance = @step.travel(mover, @axis).own_jump
  var room = 0
  for position in Position.all {
    // Growth pushes what comes after it forward. Where a layout is centered or hangs from its far
    // edge, growth also pulls the element and what comes before it back.
    direction = if position is :ahead | :around { distance.sign() } else { -distance.sign() }
    for found in @suspects_at(position, mover, holder) {
      invariant if room != 0 or (old self).has_blamed() { @has_blamed() }

      edit suspect = @suspects[found]
      if suspect.growth.sign() != direction { continue }

      suspect.is_blamed = true
      room += suspect.growth.abs()
    }

    if accounts_for(room, distance) { return true }
  }

  false
}

// The rest may well be margins, which a frame doesn't show.
fn accounts_for(room: Int, distance: Int) -> Bool { 2 * room >= distance.abs() }

fn Inquiry.suspects_at(self, position: Position, mover: Int, holder: Int?) -> List<Int> {
  match position {
    :itself => @as_suspect(mover)
    // A parent's width usually decides where its children go, but its height follows from them.
    :around => if @axis == :across and holder is some(parent) { @as_suspect(parent) } else { [] }
    :ahead | :behind => {
      if @step.after.element(mover).placement == :fixed { return [] }

      siblings = @inside.get(holder) else return []
      old_index = @step.old_indexes[mover] else panic("a mover is in both frames")
      old_region = @step.before.element(old_index).rect.region()
      new_region = @step.after.element(mover).rect.region()
      siblings.filter(found => {
        suspect = @suspects[found]
        region = if suspect.growth > 0 { new_region } else { old_region }
        if position == :ahead {
          leads_to(suspect.region, region, @axis)
        } else {
          leads_to(region, suspect.region, @axis)
        }
      })
    }
  }
}

fn Inquiry.as_suspect(self, index: Int) -> List<Int> {
  if @resized.get(index) is some(found) { [found] } else { [] }
}

// Says whether two regions are in line along an axis, in this order. They may overlap a little, as
// they do with a negative margin.
fn leads_to(first: Region, second: Region, axis: Axis) -> Bool {
  a = first.along(axis)
  b = second.along(axis)
  is_in_line = first.along(axis.other()).overlaps(second.along(axis.other()))
  is_in_line and a.end - b.start <= min(a.size(), b.size()) / 2
}

// Returns the suspects that were blamed. If one's height changed because its contents did, the
// blame passes on to them.
fn Inquiry.verdict(edit self) -> List<Cause> {
  claim every cause in result { cause.change != :moved }
  claim have_happened((old @step).frames(), result)
  claim if (old self).has_blamed() { not result.is_empty() }

  var causes = List<Cause>()
  for found in 0..@suspects.size {
    invariant if (old self).has_blamed() and causes.is_empty() {
      any later in found..@suspects.size { @suspects[later].is_blamed }
    }

    suspect = @suspects[found]
    if not suspect.is_blamed { continue }

    contents = @changed_contents(suspect)
    if accounts_for(contents.sum(inner => @suspects[inner].growth.abs()), suspect.growth) {
      for inner in contents { @suspects[inner].is_blamed = true }
    } else {
      causes.push(Cause {
        element: suspect.element,
        change: suspect.change,
        distance: suspect.growth.abs(),
      })
    }
  }

  causes
}

fn Inquiry.changed_contents(self, suspect: Suspect) -> List<Int> {
  if @axis != :down or suspect.index is none { return [] }

  contents = @inside.get(suspect.index) else return []
  contents.filter(inner => @suspects[inner].growth.sign() == suspect.growth.sign())
}
