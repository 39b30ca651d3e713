# combos

Picks a small set of desktop setups that covers every workable pair of options, and shares them
among accessibility testers with little reconfiguring.
