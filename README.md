# patchlabels

Reads a campus's rack files, and plans a pair of labels for each cable run. It's a library for the Rust program that drives the label printer.
