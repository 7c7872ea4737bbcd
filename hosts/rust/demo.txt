draw is declared at shapes:2:9
deal is unresolved
Adding the file cards, which exports deal and another draw.
draw is declared at cards:3:9 or shapes:2:9
deal is declared at cards:2:9
all.area is declared at shapes:1:9
area is used at main:2:13, main:3:12, report:2:5
unused imports: main:2:13
renaming area to size: main:3:12 would mean main:3:7
renaming area to deal: main:3:12 would mean cards:2:9 or shapes:1:9; main:3:22 would be captured by cards:2:9 or shapes:1:9; report:2:5 would mean cards:2:9 or shapes:1:9
renaming area to surface: done
main is now:
from prelude *
from shapes surface as extent
{ def size surface draw deal }
report is now:
import prelude as all
all.surface
