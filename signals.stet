// The signal subsystem of a kernel, for simulated threads.

pub module
