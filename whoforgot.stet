// Audits a trace of acquiring, sharing, handing over and releasing resources.

pub module

import ./src/events

pub type Trace = events.Trace
pub type Event = events.Event
pub type Action = events.Action
pub type Step = events.Step
