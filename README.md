# signals
The signal subsystem of a kernel, as a Stet package. It chooses the thread that receives a signal, builds handler frames on that thread's byte stack, and decides whether an interrupted call restarts or fails.
