// Picks the episodes to label, and gives each the number and color that it has in every panel.
import ./episodes { Episode }
import ./history { History }
import ./ranking

const colors = ["#c0392b", "#1f6fb2", "#12806a", "#7a4bab", "#c2610c", "#b83280"]

// Each needs a color of its own.
pub type Count = Int where 1 <= it <= colors.size, "must be from 1 to 6"

pub data Ranked { rank: Int, color: Text, episode: Episode }

pub fn pick(history: History, count: Count) -> List<Ranked> {
  claim result.size == min(count, history.episodes().size)
  claim every at, ranked in result {
    ranked.rank == at + 1 and identical(ranked.episode, ranking.worst_first(history)[at])
  }

  var picked = List<Ranked>()
  for at, episode in ranking.worst_first(history).first_items(count) {
    picked.push(Ranked { rank: at + 1, color: colors[at], episode })
  }

  picked
}
