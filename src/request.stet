// What the user asks, and what a right answer is, in terms of the codes that a template makes.
part proofs/request

import ./bounds
import ./chance { Chance }
import ./codes
import ./confusables { Confusables }
import ./odds
import ./sizing { Assessment, Method, Places, Plan, none_within, resized }
import ./sounds { Place, weights_of }
import ./template { Template }
import ./work { have_weights }
import ./volumes { Day, Lifetime, Volumes, live_on }

pub data Request {
  template: Template,
  confusables: Confusables,
  daily: Volumes,
  lifetime: Lifetime,
  budget: Chance,
  method: Method,
}

// Whether the chance that two of a template's live codes sound alike is never above `limit`.
pub spec fn Request.stays_within(self, shown: Template, limit: Chance) -> Bool {
  every day: Int {
    codes.is_within(shown.codes(), @confusables, live_on(day, @daily, @lifetime), limit)
  }
}

// Whether the assessment is true of the template for `live` codes, and its collision chance, or the
// upper bound on it, speaks for every day.
pub spec fn Request.is_assessed(self, shown: Template, assessment: Assessment, live: Int) -> Bool {
  sound_count = codes.distinguishable(shown.codes(), @confusables)
  risk = assessment.risk
  risk_is_right = match risk {
    :exact(found) => codes.are_exact(found, shown.codes(), @confusables, live)
      and found.collision.equals(1, 1) == (live > sound_count)
      and found.collision.equals(0, 1) == (live < 2)
    :bounded(found) =>
      codes.are_bounded(found, shown.codes(), @confusables, live) and 2 <= live <= sound_count
  }

  assessment.length == shown.random_length()
    and assessment.code_count.value() == shown.codes().size
    and assessment.sound_count.value() == sound_count
    and risk_is_right
    and @stays_within(shown, risk.highest())
    and (risk.is_open(@budget) or risk.highest().exceeds(@budget) != @stays_within(shown, @budget))
}

// Whether `shown` is the given template at a length that meets the budget, and no shorter one does.
pub spec fn Request.has_shortest(self, shown: Template) -> Bool {
  shown.is_resized(@template) and @stays_within(shown, @budget) and every other: Template {
    if other.is_resized(@template) and other.random_length() < shown.random_length() {
      not @stays_within(other, @budget)
    }
  }
}

pub spec fn Request.has_no_length(self) -> Bool {
  every other: Template {
    if other.is_resized(@template) { not @stays_within(other, @budget) }
  }
}

// Whether each part of the plan is right, unless it's refused as too large.
pub spec fn Request.is_answered_by(self, plan: Plan) -> Bool {
  live = plan.day.live
  given_is_right = match plan.given {
    none => true
    some(given) => @is_assessed(@template, given, live)
  }

  advice_is_right = match plan.advice {
    none => true
    some(:zero_budget | :single_sound) => @has_no_length()
    some(:safe(found)) => found.length >= 1 and every shown: Template {
      if shown.is_resized(@template) and shown.random_length() == found.length {
        @stays_within(shown, @budget) and @is_assessed(shown, found, live)
      }
    }
    some(:shortest(found)) => found.length >= 1 and every shown: Template {
      if shown.is_resized(@template) and shown.random_length() == found.length {
        @has_shortest(shown) and @is_assessed(shown, found, live)
      }
    }
  }

  @is_busiest(plan.day)
    and given_is_right
    and advice_is_right
    and (@method is :bounds or plan.is_exact())
}

pub spec fn Request.is_busiest(self, busiest: Day) -> Bool {
  busiest.live == live_on(busiest.number, @daily, @lifetime)
    and every day: Int { live_on(day, @daily, @lifetime) <= busiest.live }
}

// Whether no characters are confusable, and no alphabet has more than 36.
pub spec fn Request.is_plain(self) -> Bool {
  @confusables.groups.is_empty() and @template.alphabet.chars.size <= 36
}

// Whether the confusable characters come in twos and fives, as with 0O,1I,MN,FS,BDPTV.
pub spec fn Request.is_ordinary(self) -> Bool { @template.has_weights([1, 2, 5], @confusables) }

pub fn Request.plan(self) -> Plan {
  claim @is_answered_by(result)
  claim terminates

  // These are the sizes that README.md says are never refused.
  spec live = result.day.live
  spec is_outnumbered = live > codes.distinguishable(@template.codes(), @confusables)
  claim if @template.random_length() <= 12 {
    if (@is_plain() and (live <= 150_000 or is_outnumbered))
        or (@is_ordinary() and (live <= 15_000 or is_outnumbered)) {
      result.has_verdict_spec(@budget)
    }
  }

  claim if (@is_plain() and live <= 40_000) or (@is_ordinary() and live <= 4000) {
    every other: Template {
      if other.is_resized(@template)
          and other.random_length() <= 12
          and @stays_within(other, @budget) {
        result.has_final_advice()
      }
    }
  }

  claim if @method is :bounds and @template.random_length() <= 100 { result.given is not none }

  places: Places = @template.places(@confusables)
  plan = sizing.plan(places, @daily, @lifetime, @budget, method: @method)
  proof {
    promised_by_places(self, places, plan.day)
    template.places_fit_unicode(@template, places, @confusables)
    if plan.given is some(given) { assessed_by_places(self, @template, places, given, plan.day) }
    match plan.advice {
      none => {}
      some(:safe(found)) => safe_by_places(self, places, found, plan.day)
      some(:shortest(found)) => shortest_by_places(self, places, found, plan.day)
      some(:zero_budget | :single_sound) => no_length_by_places(self, places, plan.day)
    }
  }

  plan
}
