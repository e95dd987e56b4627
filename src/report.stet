// Words a plan for the person who asked for it.
import big { Integer }
import ./chance { Chance }
import ./characters { Confusables }
import ./sizing { Assessment, Plan }
import ./template { Template }
import ./volumes { Lifetime, Volumes }

// How the odds are written.
pub type Notation = percentage | fraction

pub fn text(plan: Plan, given: Template, budget: Chance, notation: Notation) -> Text {
  sections: List<Text> = [
    heading(plan, budget),
    verdict(plan, given, budget, notation),
    advice(plan, given, notation),
  ]
  sections.join("\n")
}

fn heading(plan: Plan, budget: Chance) -> Text {
  day = "day {plan.day.number.with_commas()}, with {plan.day.live.with_noun("live code")}"
  "Riskiest day: {day}\nRisk budget:  {budget.description()}\n"
}

fn verdict(plan: Plan, given: Template, budget: Chance, notation: Notation) -> Text {
  assessment =
    plan.given else return "Your template's odds are too large a job to work out exactly.\n"
  side = if assessment.odds.collision.is_at_most(budget) { "within" } else { "over" }
  "Your template is {side} the budget.\n" + details(given, assessment, notation)
}

fn advice(plan: Plan, given: Template, notation: Notation) -> Text {
  answer = plan.advice else return "The shortest length is too large a job to work out exactly.\n"
  match answer {
    :shortest(found) if found.length() == given.random_length() =>
      "That's also the shortest length within the budget.\n"
    :shortest(found) => "This is the shortest length within the budget.\n"
      + details(given.resized(found.length()), found, notation)
    :zero_budget => "No length is within a budget of 0, since two codes may always be the same.\n"
    :single_sound =>
      "No length is within the budget, since the last random character has only one sound.\n"
  }
}

fn details(shown: Template, assessment: Assessment, notation: Notation) -> Text {
  length = "{shown.length().with_noun("character")}, {assessment.length().with_commas()} random"
  row("Template", shown.text())
    + row("Length", length)
    + row("Possible codes", with_commas(assessment.sounds.code_count))
    + row("Distinguishable", with_commas(assessment.sounds.sound_count))
    + row("Collision chance", notation.write(assessment.odds.collision))
    + row("Retry chance", notation.write(assessment.odds.retry))
}

fn Notation.write(self, chance: Chance) -> Text {
  match self {
    :percentage => chance.description()
    :fraction => chance.fraction_text()
  }
}

fn row(label: Str, value: Str) -> Text { "  " + "{label}:".pad_end(18) + "{value}\n" }
fn with_commas(number: Integer) -> Text { number.decimal().with_commas() }

// Points out input that's valid, but that understates the risk if it's a slip.
pub fn notes(
  given: Template,
  confusables: Confusables,
  daily: Volumes,
  lifetime: Lifetime,
) -> List<Text> {
  var lines = List<Text>()
  if daily.size < lifetime {
    lines.push(
      "Note: codes are live for {lifetime.with_commas()} days, but the volumes cover only "
        + "{daily.size.with_commas()}. No codes are counted before or after that."
    )
  }

  unused = confusables.groups.flat_map(group => group).filter(char => not given.can_draw(char))
  if not unused.is_empty() {
    listed = unused.map(char => "{char}").join(" ")
    lines.push("Note: these are listed as confusable, but are never drawn: {listed}")
  }

  lines
}
