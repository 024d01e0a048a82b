# excerpts
Presents chosen stretches of many sequences as one editable sequence.
