// Why grouping sounds by weight neither loses nor invents any.
part of sounds

pub proof fn products_totals(weights: [Int], place: [Weight]) {
  claim products(weights, place).size == weights.size * place.size
  claim products(weights, place).sum() == weights.sum() * place.sum()

  if place.last() is some(last) { products_totals(weights, place[..place.size - 1]) }
}

pub proof fn scaled_total(weights: [Int], factor: Int) {
  claim scaled(weights, factor).sum() == weights.sum() * factor
}

proof fn scaled_copies(weight: Int, count: Int, factor: Int) {
  claim scaled(copies(weight, count), factor) == copies(weight * factor, count)
}

proof fn products_of_permutation(a: [Int], b: [Int], place: [Weight]) {
  require is_permutation(a, b)
  claim is_permutation(products(a, place), products(b, place))

  if place.last() is some(last) {
    rest = place[..place.size - 1]
    products_of_permutation(a, b, rest)
  }
}

spec fn Group.share(self, weight: Int) -> Int {
  if @weight.value() == weight { @count.value() } else { 0 }
}

proof fn count_in_copies(weight: Int, count: Int, x: Int) {
  require count >= 0
  claim copies(weight, count).count_of(x) == if weight == x { count } else { 0 }
}

proof fn count_in_groups(groups: [Group], x: Int) {
  claim ungrouped(groups).count_of(x) == groups.sum(group => group.share(x))

  if groups.last() is some(last) {
    count_in_groups(groups[..groups.size - 1], x)
    count_in_copies(last.weight.value(), last.count.value(), x)
  }
}

proof fn merging_keeps_weights(before: [Group], after: [Group], at: Int, added: Group) {
  require 0 <= at < before.size,
    after.size == before.size,
    after == before.with_item_at(at, after[at])
  require before[at].weight.value() == added.weight.value(),
    after[at].weight.value() == added.weight.value()
  require after[at].count.value() == before[at].count.value() + added.count.value()
  claim is_permutation(
    ungrouped(after),
    ungrouped(before) + copies(added.weight.value(), added.count.value()),
  )

  expected = ungrouped(before) + copies(added.weight.value(), added.count.value())
  prove every x in ungrouped(after) + expected {
    ungrouped(after).count_of(x) == expected.count_of(x)
  } by {
    count_in_groups(before, x)
    count_in_groups(after, x)
    count_in_copies(added.weight.value(), added.count.value(), x)
  }
}
