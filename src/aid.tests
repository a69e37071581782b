import ./settings { AboveCeiling }

fn left_aid() -> Aid {
  Aid {
    side: :left,
    current: Version { agreed: Agreement { number: 1, settings: Settings.new(12, 8) } },
  }
}

// The left aid, with a staged change that lowers its ceiling from 12 to 4.
fn doubting_aid() -> Aid {
  lowered = Settings.new(12, 8).changed(:set(Choices { left: EarChoices { ceiling: 4 } }))
  left_aid().staging(Agreement { number: 2, settings: lowered })
}

fn set_left(left: EarChoices) -> Request { :set(Choices { left }) }

test "only the steps that moved the volume are kept for the partner" {
  expect left_aid().adjusted(:step(9)).adjusted(:step(-1)).current.solo
    == Solo { volume: 11, steps: 5 }
}

test "a volume that's set outright replaces earlier steps, and a tone doesn't" {
  louder = left_aid().adjusted(:step(3))
  expect louder.adjusted(set_left(EarChoices { volume: 2 })).current.solo == Solo { volume: 2 }
  expect louder.adjusted(set_left(EarChoices { tone: :soft })).current.solo
    == Solo { volume: 9, steps: 3, tone: :soft }
}

test "what isn't safe alone is refused" {
  expect left_aid().adjusted(:set(Choices { program: :music })) fails :paired_setting
  expect left_aid().adjusted(:set(Choices { microphone: :front })) fails :paired_setting
  expect left_aid().adjusted(:set(Choices { noise_reduction: :off })) fails :paired_setting
  expect left_aid().adjusted(set_left(EarChoices { ceiling: 3 })) fails NeedsPartner.ceiling
  expect left_aid().adjusted(:set(Choices { right: EarChoices { volume: 1 } })) fails :other_ear
  expect left_aid().adjusted(:set(Choices { right: EarChoices { tone: :soft } })) fails :other_ear
  expect left_aid().adjusted(set_left(EarChoices { volume: 13 })) fails AboveCeiling {
    ceiling: 12,
    ..,
  }
}

test "an aid in doubt obeys the lower of its two ceilings" {
  expect doubting_aid().adjusted(:step(3)).running().ear.volume == 4
  expect doubting_aid().adjusted(set_left(EarChoices { volume: 5 })) fails AboveCeiling {
    ceiling: 4,
    ..,
  }
}

test "an adjustment made in doubt lasts, however the save ended" {
  quieter = doubting_aid().adjusted(:step(-1))
  partner = each(left_aid(), doubting_aid())
  expect quieter.settled(Aid { ..partner, side: :right }).current.solo
    == Solo { volume: 3, steps: -1 }
}

test "a reset in doubt halves the lower ceiling, and lasts however the save ended" {
  reset = doubting_aid().adjusted(:step(-3)).adjusted(:reset)
  partner = each(left_aid(), doubting_aid())
  expect reset.settled(Aid { ..partner, side: :right }).current.solo
    == Solo { volume: 2, tone: :neutral }
}
