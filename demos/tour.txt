# Three machines, with their memory in megabytes.
node east 100
node west 100
node north 100
task loader on east
task trainer on west
task scorer on north

# The loader lends a result and lets go at once. Only a reference in transit keeps it alive.
create weights 60 by loader
lose grant
lend weights from loader to trainer
drop weights by loader
report
settle
lend weights from trainer to scorer
settle

# The scorer's machine falls silent. The trainer's release arrives twice, and cancels only its own.
crash north
repeat release 5
drop weights by trainer
settle

# East fills up. The batch is in use, so the weights move. East has to keep a forwarding entry,
# since north hasn't heard of the move. No amount of waiting changes that.
create batch 50 by loader
use batch by loader
run 1000
report

# Only an expulsion ends the scorer's claim. The news gets through even on a bad network.
faults lose 30% repeat 30% delay 5
expel north
settle

# East is healthy, but has to go. It retires, and so loses nothing. Its report says what's in the way.
lend batch from loader to trainer
retire east
settle
report east

# Once the loader ends, the batch moves to west, and east leaves by itself.
finish loader
settle
