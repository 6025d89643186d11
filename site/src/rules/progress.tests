import ./samples { tent }

expect one_repeat_reads_a_tent(Progress(), 1, tent(:acorn, 0, 0, "AN - E"), [27, 27, 40, 62])
