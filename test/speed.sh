#!/bin/sh
# Every move is a new run, so even the hardest large mounds have to be quick.
set -eu

# The limit is on processor time, which a busy machine doesn't use up.
quickly() {
  (ulimit -t 3 && exec "$PROGRAM" "$@" --size large) > told.txt
}

quickly grow 837
grep -qx 'Mound 837, large. Par is 5 days.' told.txt
quickly play 837 wait d-b
grep -qx 'F2 took 6 steps to end up 4 from its start.' told.txt

mine='h-e e-i i-f f-h g-f h-i a-b b-c f-d d-e e-f c-h'
quickly solve 133 $mine
grep -qx "Moves: $mine wait f-a a-b b-a i-b h-d d-h b-g h-c a-h" told.txt

mine='f-i wait c-f i-g g-e a-b f-d b-g d-b b-d g-f e-i'
quickly solve 106 $mine
grep -qx "Moves: $mine wait i-a d-g f-d a-e e-a a-h d-b b-d d-b" told.txt

# Of 1,500 random games on mounds 100 to 199, this one has been the slowest.
mine='b-e e-a a-c g-b b-h h-g g-e e-d c-g d-f f-c g-d c-a a-b b-a a-b d-g i-e g-c b-h'
mine="$mine h-i i-f e-h f-a a-f c-a a-e h-i f-g i-f g-c e-g wait f-b c-f b-c g-e c-d f-c d-b"
mine="$mine e-h b-d c-g g-f f-b b-f h-g d-c g-h h-e c-g g-c f-g g-f wait c-a f-g e-f g-b b-g"
quickly solve 139 $mine
grep -qx "Moves: $mine wait a-e e-a a-e e-a a-e e-a a-e f-a g-b a-f e-a a-g g-c f-h h-a" told.txt

# A hint solves each of that game's positions, and each that's one move further on.
quickly hint 139 $mine --level 3
grep -qx 'The best win left is 34 over par, in 16 more turns.' told.txt
grep -qx 'Let the termites rest.' told.txt

# This draws games of its own, and limits their memory too. Run by hand, it tries 1,000 mounds.
"$(dirname "$0")/../slow/large.py" 130 139 3
