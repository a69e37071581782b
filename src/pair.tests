import ./aid { Running }
import ./samples { fitted, staging }
import ./settings { Choices, Ear, EarChoices, Paired }

// Points the microphones forward, turns the left ear up and lowers the right ear's ceiling.
fn staged() -> Pair {
  choices = Choices {
    microphone: :front,
    left: EarChoices { volume: 10 },
    right: EarChoices { ceiling: 3 },
  }

  staging(fitted(), :set(choices))
}

test "an aid in doubt runs standalone, at the lower volume and under the lower ceiling" {
  expect staged().left.running()
    == Running { mode: :standalone, ear: Ear { ceiling: 12, volume: 6 } }
  expect staged().right.running()
    == Running { mode: :standalone, ear: Ear { ceiling: 3, volume: 3 } }
}

test "a change that reached both aids is finished" {
  done = staged().settled()
  expect done.left.running() == Running {
    mode: :paired(Paired { microphone: :front }),
    ear: Ear { ceiling: 12, volume: 10 },
  }

  expect Pair { ..staged(), left: done.left }.settled() == done
  expect Pair { ..staged(), right: done.right }.settled() == done
}

test "a change that reached only one aid is undone" {
  expect Pair { ..fitted(), left: staged().left }.settled() == fitted()
  expect Pair { ..fitted(), right: staged().right }.settled() == fitted()
}

test "doubt about the volume alone doesn't cost an aid its paired program" {
  quieter = staging(fitted(), :step(-2))
  expect quieter.left.running()
    == Running { mode: :paired(Paired {}), ear: Ear { ceiling: 12, volume: 4 } }
}
