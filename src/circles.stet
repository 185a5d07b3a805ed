// Circles: groups in which everyone's recommendations lead, sooner or later, to everyone else.
import graph
import ./referrals { Referral }

// `inside` and `outside` count the members' recommendations, by whom they went to.
pub data Circle { members: List<Text>, inside: Int = 0, outside: Int = 0 }

// The largest comes first.
pub fn find(heard: [Referral]) -> List<Circle> {
  pairs = Set.of(heard.map(referral => (referral.source, referral.person))).into_list()
  groups = graph.strongly_connected_components(referrals.sources(heard).into_list(), pairs)
  var circles = List<Circle>(), circle_of = Map<Text, Int>()
  for members in groups {
    if members.size < 2 { continue }
    for member in members { circle_of[member] = circles.size }
    circles.push(Circle { members: members.sorted() })
  }

  for (source, person) in pairs {
    at = circle_of.get(source) else continue
    if circle_of.get(person) == at { circles[at].inside += 1 } else { circles[at].outside += 1 }
  }

  circles.sorted_by(circle => -circle.members.size)
}
