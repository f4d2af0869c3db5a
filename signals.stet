// The signal subsystem of a kernel, for simulated threads.

pub module

import ./core/sets

pub type Signal = sets.Signal
pub type SignalSet = sets.SignalSet

pub const first_queued = sets.first_queued
