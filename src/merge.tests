import ./samples { fitted, staging }
import ./settings { Choices, EarChoices }

fn apart(left: Request?, right: Request?) -> Pair {
  var pair = fitted()
  if left is some(request) { pair = Pair { ..pair, left: pair.left.adjusted(request) } }
  if right is some(request) { pair = Pair { ..pair, right: pair.right.adjusted(request) } }
  pair
}

fn volumes(pair: Pair) -> (Int, Int) { (settings(pair).left.volume, settings(pair).right.volume) }

test "aids that weren't adjusted have nothing to merge" { expect not is_needed(fitted()) }

test "an ear follows its partner's steps as far as its own range goes" {
  expect volumes(apart(:step(2), none)) == (8, 6)
  expect volumes(apart(:step(6), none)) == (12, 8)
  expect volumes(apart(:step(-6), none)) == (0, 0)
  expect volumes(apart(none, :step(9))) == (10, 8)
}

test "ears that were both adjusted keep their own volumes" {
  expect volumes(apart(:step(2), :step(2))) == (8, 6)
  expect volumes(apart(:step(3), :step(-1))) == (9, 3)
}

test "a volume that was set outright stays in its ear" {
  expect volumes(apart(:set(Choices { left: EarChoices { volume: 11 } }), none)) == (11, 4)
}

test "an ear whose tone was adjusted still follows" {
  merged = settings(apart(:step(1), :set(Choices { right: EarChoices { tone: :bright } })))
  expect merged.right == Ear { ceiling: 8, volume: 5, tone: :bright }
}

test "an old copy gets the newer paired settings and the lower ceiling, and its steps are dropped" {
  choices = Choices { program: :music, left: EarChoices { ceiling: 5 } }
  newer = staging(fitted(), :set(choices)).settled()
  pair = Pair { left: apart(:step(3), none).left, right: newer.right }
  expect settings(pair) == newer.right.current.agreed.settings
}

test "of two memories with the same change number, the right one is turned down" {
  (louder, quieter) =
    (staging(fitted(), :step(2)).settled(), staging(fitted(), :step(-2)).settled())
  expect volumes(Pair { left: quieter.left, right: louder.right }) == (4, 2)
  expect volumes(Pair { left: louder.left, right: quieter.right }) == (8, 2)
}
