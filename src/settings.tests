const start = Settings.new(12, 8)

fn volumes(settings: Settings) -> (Int, Int) { (settings.left.volume, settings.right.volume) }

test "a new pair starts halfway to each ceiling" { expect volumes(start) == (6, 4) }

test "steps move both ears, and each stops at its own limits" {
  expect volumes(start.changed(:step(5))) == (11, 8)
  expect volumes(start.changed(:step(-5))) == (1, 0)
}

test "a choice changes only its own setting" {
  expect start.changed(:set(Choices { microphone: :front, right: EarChoices { tone: :soft } }))
    == Settings {
      paired: Paired { microphone: :front },
      left: Ear { ceiling: 12, volume: 6 },
      right: Ear { ceiling: 8, volume: 4, tone: :soft },
    }
}

test "a volume above the ceiling is refused, unless the ceiling is raised with it" {
  expect start.changed(:set(Choices { right: EarChoices { volume: 9 } })) fails AboveCeiling {
    side: :right,
    ceiling: 8,
  }

  raised = start.changed(:set(Choices { right: EarChoices { volume: 9, ceiling: 9 } }))
  expect raised.right == Ear { ceiling: 9, volume: 9 }
}

test "a lowered ceiling takes the volume down with it" {
  lowered = start.changed(:set(Choices { left: EarChoices { ceiling: 3 } }))
  expect lowered.left == Ear { ceiling: 3, volume: 3 }
}
