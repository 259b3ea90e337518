// Searches for the cause of a try's failure.
import ./board { Board }
import ./fault { Fault }
import ./power { Limit }
import ./survey
import ./windings

// Damage that appears during the second retest is found by the third, and confirmed by the fourth.
const max_retests = 4

// A part that fails in the middle of a measurement can make another look guilty. So this surveys
// the motor again until a fault repeats. One that has gone away still stands, but names no part.
pub fn find_cause(symptom: Fault, limit: Limit) -> Fault {
  claim before Board.drive(_) {
    symptom is not :overcurrent(_) and power.stayed_within(limit)
  }

  // A part is only blamed if two tests in a row found the same.
  claim if result is :bad_windings(_) | :bad_sensors(_) {
    retest.calls.size >= 1
      and finding(symptom, retest.calls, retest.calls.size) == result
      and finding(symptom, retest.calls, retest.calls.size - 1) is some(earlier)
      and result.is_like(earlier)
  }

  var latest = symptom
  for _ in 0..max_retests {
    invariant power.stayed_within(limit) or latest is :overcurrent(_)
    invariant finding(symptom, retest.calls, retest.calls.size) == latest

    if not gets_retest(latest) { break }
    again = retest(limit) else break
    if again.is_like(latest) { return again }
    latest = again
  }

  if latest.blames_parts() { :intermittent } else { latest }
}

fn gets_retest(fault: Fault) -> Bool {
  match fault {
    // The current never comes back on.
    :overcurrent(_) => false

    // A retest would take three shorted windings for healthy, and their weakness for a lock.
    :resistance_changed => false

    // The wheel has had all the time that it gets, and a retest would begin with another wait.
    :never_stopped => false
    else => true
  }
}

// What had been found after this many retests.
spec fn finding(symptom: Fault, retests: [CallOf<retest>], count: Int) -> Fault? {
  call = retests.get(count - 1) else return symptom
  call.result else none
}

fn retest(limit: Limit) -> Fault? {
  claim power.stayed_within(limit) or result is some(:overcurrent(_))

  power.coast(limit) catch fault { return fault }
  _ = survey.measure(windings.run_test(limit).wires(), limit) catch fault { return fault }
  none
}
