// Decides what's refused, and says why. check and renumber may refuse a whole listing, and renumber
// may refuse one take and go on with the others.
import parallel
import ./fitting { Fit }
import ./hints { Word }
import ./inventory { Inventory }
import ./names
import ./notation
import ./renumbering { Clash, Miscount, Plan, Style }
import ./shot_list { Line }
import ./takes { Take }

// Returns a message for each mistake that would make the whole answer wrong with no warning.
pub fn of_listing(found: Inventory, pass_words: [Word]) -> List<Text> {
  var reasons = List<Text>()
  if has_cr_lf(found) {
    reasons.push("the listing has CR LF line ends, so take out its carriage returns")
  }

  for word in pass_words {
    if not lists_word(found, word) {
      reasons.push("--pass {word} isn't a whole word of any listed name")
    }
  }

  reasons
}

fn has_cr_lf(found: Inventory) -> Bool {
  for sequence in found.sequences {
    if sequence.after.last() != '\r' { continue }

    // The 2 of .cr2 may have been taken for the frame, so only whole names will do.
    var has_picture = false
    sequence.each_name(name => { has_picture = has_picture or is_picture_with_cr(name) })
    if has_picture { return true }
  }

  found.loose.any(name => is_picture_with_cr(name))
}

fn is_picture_with_cr(name: [u8]) -> Bool {
  name.strip_suffix("\r") is some(rest) and names.is_picture(rest)
}

// A frame is only digits, so no word runs across it.
fn lists_word(found: Inventory, word: Word) -> Bool {
  found.sequences.any(one => has_word(one.before, word) or has_word(one.after, word))
    or found.loose.any(name => has_word(name, word))
}

fn has_word(text: [u8], word: Word) -> Bool {
  text.chunks_by(names.is_word_byte).any(piece => hints.is_match(piece, word))
}

// What renumber does with one take.
pub type Outcome = planned(Plan) | refused(reasons: List<Text>)

// A listed take is only planned if it has all of its passes, and ends up on just its frames.
spec fn is_right_for(outcome: Outcome, fit: Fit) -> Bool {
  :planned(plan) = outcome else return true
  wanted = fit.wanted else return plan.is_safe_for(fit.one)
  plan.is_safe_for(fit.one)
    and plan.is_onto(fit.one, wanted.frames)
    and wanted.absent_passes.size == 0
}

fn outcome_of(fit: Fit, style: Style) -> Outcome {
  claim is_right_for(result, fit)

  // A pass that turned up later would be out of step with the others.
  var reasons = List<Text>()
  if fit.wanted is some(wanted) {
    reasons = wanted.absent_passes.map(pass => left_alone(fit.one, "no pass {escaped(pass)}"))
  }

  plan = renumbering.plan(fit.one, style, fit.wanted?.frames) catch e {
    reasons.push(match e {
      Clash(clash) => {
        names = "{clash.first.utf8_lossy()} and {clash.second.utf8_lossy()}"
        "{names} are the same frame, so their take is left alone"
      }
      Miscount(counts) => {
        amount = if counts.poses < counts.frames { "few" } else { "many" }
        left_alone(fit.one, "too {amount} poses, {counts.poses} where the list has {counts.frames}")
      }
    })

    return :refused(reasons)
  }

  if reasons.is_empty() { :planned(plan) } else { :refused(reasons) }
}

pub fn outcomes_of(batch: [Fit], style: Style) -> List<Outcome> {
  claim result.size == batch.size
  claim every index, outcome in result { is_right_for(outcome, batch[index]) }

  parallel.map(batch, fit => outcome_of(fit, style))
}

// Returns the message for a line of the shot list that fits no take.
pub fn no_take(line: Line) -> Text {
  "no take: {escaped(line.name)}, on line {line.number} of the list"
}

fn escaped(text: [u8]) -> Text {
  var out = List<u8>()
  notation.write_text(edit out, text)
  out.into_text_lossy()
}

fn left_alone(one: Take, fault: Str) -> Text {
  "{one.heading().utf8_lossy()} has {fault}, so it's left alone"
}
