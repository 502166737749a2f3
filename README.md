# overlap

A simulated real-time kernel that splits fast local memory in two. It loads the next job and unloads
the last while the current one computes.
