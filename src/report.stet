// Words a plan for the person who asked for it.
import big { Integer }
import ./chance { Chance }
import ./notation { Notation }
import ./percentages
import ./request { Request }
import ./sizing { Assessment, Plan }
import ./template { Template }

const open_verdict = "The bounds can't tell if your template is within the budget."
const safe_advice = "This length is within the budget, but a shorter one may be too."

pub fn text(request: Request, plan: Plan, notation: Notation) -> Text {
  proved require request.is_answered_by(plan)
  claim terminates

  // Unless bounds leave it open, it says "within" just when the given template meets the budget on
  // every day.
  spec top = heading(plan, request.budget)
  spec side = if request.stays_within(request.template, request.budget) { "within" } else { "over" }
  claim match plan.given {
    none => result.starts_with("{top}\nYour template's odds are too large")
    some(given) if given.risk.is_open(request.budget) =>
      result.starts_with("{top}\n{open_verdict}\n{details(request.template, given, notation)}")
    some(given) => result.starts_with(
      "{top}\nYour template is {side} the budget.\n{details(request.template, given, notation)}"
    )
  }

  // The template that it recommends is the shortest within the budget, and the odds are its own.
  claim if plan.advice is some(:shortest(found)) {
    shown = request.template.resized(found.length)
    request.has_shortest(shown)
      and request.is_assessed(shown, found, plan.day.live)
      and if shown == request.template {
        result.ends_with("\nThat's also the shortest length within the budget.\n")
      } else {
        result.ends_with(
          "\nThis is the shortest length within the budget.\n{details(shown, found, notation)}"
        )
      }
  }

  // If the shortest isn't known, it says so, and what it recommends still meets the budget.
  claim if plan.advice is some(:safe(found)) {
    shown = request.template.resized(found.length)
    request.stays_within(shown, request.budget)
      and request.is_assessed(shown, found, plan.day.live)
      and result.ends_with("\n{safe_advice}\n{details(shown, found, notation)}")
  }

  // Nothing is recommended if there's no length to recommend, or if it isn't known.
  claim if plan.advice is some(:zero_budget | :single_sound) {
    last_section = advice(plan, request.template, notation)
    request.has_no_length()
      and result.ends_with(last_section)
      and last_section.starts_with("No length is within")
  }

  claim if plan.advice is none { result.ends_with("too large a job to work out exactly.\n") }

  heading(plan, request.budget)
    + "\n{verdict(plan, request.template, request.budget, notation)}"
    + "\n{advice(plan, request.template, notation)}"
}

fn heading(plan: Plan, budget: Chance) -> Text {
  day = "day {plan.day.number.with_commas()}, with {plan.day.live.with_noun("live code")}"
  "Riskiest day: {day}\nRisk budget:  {percentages.description(budget)}\n"
}

fn verdict(plan: Plan, given: Template, budget: Chance, notation: Notation) -> Text {
  claim if plan.given is none { result.starts_with("Your template's odds are too large") }
  claim if plan.given is some(found) {
    rows = details(given, found, notation)
    if found.risk.is_open(budget) {
      result == "{open_verdict}\n{rows}"
    } else if found.risk.highest().exceeds(budget) {
      result == "Your template is over the budget.\n{rows}"
    } else {
      result == "Your template is within the budget.\n{rows}"
    }
  }

  assessment =
    plan.given else return "Your template's odds are too large a job to work out exactly.\n"
  sentence = match assessment.risk.side(budget) {
    :within => "Your template is within the budget."
    :over => "Your template is over the budget."
    :open => open_verdict
  }

  "{sentence}\n" + details(given, assessment, notation)
}

fn advice(plan: Plan, given: Template, notation: Notation) -> Text {
  answer = plan.advice else return "The shortest length is too large a job to work out exactly.\n"
  match answer {
    :shortest(found) => {
      shown = given.resized(found.length)
      if shown == given {
        return "That's also the shortest length within the budget.\n"
      }

      "This is the shortest length within the budget.\n" + details(shown, found, notation)
    }
    :safe(found) => "{safe_advice}\n" + details(given.resized(found.length), found, notation)
    :zero_budget => "No length is within a budget of 0, since two codes may always be the same.\n"
    :single_sound =>
      "No length is within the budget, since the last random character has only one sound.\n"
  }
}

fn details(shown: Template, assessment: Assessment, notation: Notation) -> Text {
  claim result.starts_with(row("Template", shown.text()))
  claim result.ends_with(
    row("Collision chance", notation.collision(assessment.risk))
      + row("Retry chance", notation.retry(assessment.risk))
  )

  length = "{shown.length().with_noun("character")}, {assessment.length.with_commas()} random"
  row("Template", shown.text())
    + row("Length", length)
    + row("Possible codes", with_commas(assessment.code_count))
    + row("Distinguishable", with_commas(assessment.sound_count))
    + row("Collision chance", notation.collision(assessment.risk))
    + row("Retry chance", notation.retry(assessment.risk))
}

fn row(label: Str, value: Str) -> Text {
  claim result.starts_with("  {label}:") and result.ends_with("{value}\n")

  // There's nothing between them that could be read as a part of the value.
  claim result.size >= label.size + value.size + 4
  claim every at in label.size + 3..result.size - value.size - 1 { result[at] == ' ' }

  "  " + "{label}:".pad_end(18) + "{value}\n"
}

fn with_commas(number: Integer) -> Text { number.decimal().with_commas() }
