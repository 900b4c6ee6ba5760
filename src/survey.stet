// Goes through a recording once, and gathers all that it finds.

import ./flashes { Flash, FlashFinder }
import ./geometry { Axis, Length }
import ./lemmas/foresight { declared_is_foreseen }
import ./lemmas/jumps { has_enough_left, shift_is_told, step_is_read_right }
import ./presses { PressChecker, WrongPress }
import ./recording { Input, InvalidRecording, Millis, Recording }
import ./scene { Scene }
import ./shifts { Disturbance, Shift, find_disturbance }
import ./step { Step }
import ./terms/consistency { has_fault, is_consistent }
import ./terms/reports {
  disturbs_just, has_nothing_explained, has_true_area, has_true_causes, miss_nothing,
}
import ./terms/surprises { follows_surprise, is_surprise }
import ./terms/timing { are_by_time, are_ordered_and_split_by_input, is_just_after }
import ./timeline { Timeline }

// Each list is in order of time.
pub data Survey {
  unexpected: List<Disturbance> = [],
  responses: List<Shift> = [],
  flashes: List<Flash> = [],
  wrong_presses: List<WrongPress> = [],
}

pub spec fn Survey.unexpected_shifts(self) -> [Shift] {
  @unexpected.map(disturbance => disturbance.shift)
}

pub fn Survey.new(
  recording: Recording,
  tolerance: Length,
  response_time: Millis,
  flash_limit: Millis,
  reaction_time: Millis,
) -> Survey fails InvalidRecording {
  claim succeeds == is_consistent(recording)
  claim if fails InvalidRecording(fault) { has_fault(recording, fault) }
  claim if succeeds {
    shifts = result.unexpected_shifts() + result.responses
    miss_nothing(shifts, recording, tolerance, recording.frames.size) and every shift in shifts {
      has_nothing_explained(shift, recording, tolerance)
        and has_true_area(shift, recording)
        and has_true_causes(shift, recording)
    }
  }

  claim if succeeds {
    every each in result.unexpected { disturbs_just(each.shift, each.regions, recording) }
  }

  claim if succeeds {
    are_ordered_and_split_by_input(
      result.unexpected_shifts(),
      result.responses,
      recording.inputs,
      response_time,
    )
  }

  claim if succeeds {
    every press in result.wrong_presses {
      follows_surprise(press, recording, tolerance, reaction_time)
    }
  }

  var timeline = Timeline(recording.animations)
  first = recording.frames.first() else return Survey {}
  inputs = recording.inputs.sorted_by(input => input.at)

  var unexpected = List<Disturbance>(), responses = List<Shift>()
  var flash_finder = FlashFinder(flash_limit)
  var press_checker = PressChecker(inputs, reaction_time)
  var before = Scene(first, recording.viewport)
  for done, frame in recording.frames[1..] {
    spec others = unexpected.map(disturbance => disturbance.shift)

    invariant before.frame == recording.frames[done] and before.viewport == recording.viewport
    invariant press_checker.reaction_time == reaction_time
      and press_checker.has_followed(before, before.frame.at)
    invariant every time in press_checker.surprises { is_surprise(time, recording, tolerance) }

    // This is what carries an eased animation's excuse from one frame to the next.
    invariant every axis: Axis { has_enough_left(timeline, recording, tolerance, done, axis) }

    invariant miss_nothing(others + responses, recording, tolerance, done + 1)
    invariant every shift in others + responses {
      shift.at <= before.frame.at
        and has_nothing_explained(shift, recording, tolerance)
        and has_true_area(shift, recording)
        and has_true_causes(shift, recording)
    }

    invariant are_ordered_and_split_by_input(others, responses, recording.inputs, response_time)

    spec earlier = unexpected.map(disturbance => disturbance.shift) + responses
    spec earlier_timeline = timeline
    if frame.at <= before.frame.at { fail :frame_out_of_order(frame.at, before.frame.at) }

    after = Scene(frame, recording.viewport)
    step = Step(before, after, edit timeline, tolerance)
    proof step_is_read_right(step, earlier_timeline, timeline, recording, done + 1)
    proof declared_is_foreseen(step, earlier_timeline, timeline, recording, done + 1)
    flash_finder.watch(step, timeline)
    press_checker.show(before, until: frame.at)
    found = find_disturbance(step)
    press_checker.follow(step, frame, timeline, found?.shift.jumps else [])
    if found is some(disturbance) {
      prove disturbs_just(disturbance.shift, disturbance.regions, recording)
      prove has_true_area(disturbance.shift, recording)
        and has_true_causes(disturbance.shift, recording)
      if follows_input(frame.at, inputs, response_time) {
        responses.push(disturbance.shift)
      } else {
        unexpected.push(disturbance)
      }
    }

    proof shift_is_told(
      step,
      found?.shift,
      earlier,
      unexpected.map(disturbance => disturbance.shift) + responses,
      recording,
      done + 1,
    )
    before = after
  }

  Survey {
    unexpected,
    responses,
    flashes: flash_finder.finish(),
    wrong_presses: press_checker.finish(before),
  }
}

// An input at a frame's own time lands on that frame, so it can't have caused it.
fn follows_input(at: Millis, sorted_inputs: [Input], response_time: Millis) -> Bool {
  proved require are_by_time(sorted_inputs)
  claim result == is_just_after(at, sorted_inputs, response_time)

  earlier = sorted_inputs.partition_point(input => input.at < at)
  earlier > 0 and at - sorted_inputs[earlier - 1].at <= response_time
}
