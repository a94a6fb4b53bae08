# dataflow

Finds how often each node in a fixed-rate dataflow graph must fire, a repeating schedule that works, and the buffer each edge needs.
