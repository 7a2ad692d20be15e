# notewire
Sends key, pedal and knob events over a link that loses packets, without leaving notes stuck.
