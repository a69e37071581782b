// What one aid remembers, and what it runs when that's all it has to go by.
must only panic explicitly

import ./settings { Ear, Paired, Settings, Side }

// Settings for the whole pair, of which each aid keeps a copy. Each change takes the next number.
pub data Agreement { number: Int, settings: Settings }

// `staged` is a change that this aid has been given, without yet hearing how the save ended.
pub data Aid { side: Side, current: Agreement, staged: Agreement? = none }
  where if staged is some(next) { next.number > current.number }

pub type Mode = standalone | paired(Paired)

pub data Running { mode: Mode, ear: Ear }

pub fn Aid.running(self) -> Running {
  // An aid runs its standalone program exactly when it has a change whose outcome it doesn't know.
  claim (result.mode is :standalone) == (@staged is not none)
  claim if result.mode is :paired(paired) { paired == @current.settings.paired }

  // It stays under its ceiling, whichever way that change ended.
  claim result.ear.volume <= @current.settings.ear(@side).ceiling
  claim if @staged is some(next) { result.ear.volume <= next.settings.ear(@side).ceiling }

  ear = @current.settings.ear(@side)
  staged = @staged else return Running { mode: :paired(@current.settings.paired), ear }
  staged_ear = staged.settings.ear(@side)
  Running {
    mode: :standalone,
    ear: Ear {
      ceiling: min(ear.ceiling, staged_ear.ceiling),
      volume: min(ear.volume, staged_ear.volume),
      tone: ear.tone,
    },
  }
}

pub fn Aid.staging(self, next: Agreement) -> Aid {
  require next.number > @current.number

  Aid { ..self, staged: next }
}

// Whether this aid was ever given the change, as far as its memory shows.
pub fn Aid.has_received(self, change: Agreement) -> Bool { @current == change or @staged == change }

// Ends any doubt. A change that reached both aids is finished, and any other is undone.
pub fn Aid.settled(self, partner: Aid) -> Aid {
  staged = @staged else return self
  Aid { side: @side, current: if partner.has_received(staged) { staged } else { @current } }
}
