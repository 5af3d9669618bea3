// What the page has found out about the figure, and which of its loops is being followed.
import ./census { take_census }
import ./loops { Loop }
import ./studio
import ./survey { find_cheats }

pub live census = take_census(studio.figure)
pub live cheat_count = find_cheats(studio.figure).size

pub var followed: Loop? = none
var known_loops = List<Loop>()

pub live followed_index = @census.index_of(@followed)

task follow_the_figure {
  restart on @census

  @followed = @census.next_to_follow(@known_loops, @followed)
  @known_loops = @census.loops
}

pub fn follow(chosen: Loop) { @followed = chosen }
