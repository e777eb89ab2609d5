// Whose post it is when one blog's site is inside another's, as Payments' is inside Acme's.
import server/scenarios
import ../main { with_tool }
import ./helpers { Team, configure, expect_feed }
import ./posts { Post, company_teaser, march, pick_of, retries, team_post }

const payday = Post {
  id: "tag:acme.example,2026:payday",
  title: "Payday",
  link: "https://acme.example/payday",
  published: march(2),
  blog: "Acme",
  summary: "We pay on Fridays.",
}

test "the company blog's teasers neither replace a team's post nor hold back its edit"
    with scenarios {
  teams: List<Team> = each([:acme, :inner], [:inner, :acme])
  teams_pick = Post { ..retries, link: payday.link }
  again = Post { ..company_teaser, id: "tag:acme.example,2026:again", published: march(6) }
  with_tool(() => {
    configure(teams)
    Team.acme.lists([payday])
    Team.inner.lists([team_post, teams_pick])
    expect_feed([team_post, payday])

    edited = Post { ..team_post, summary: "Fees fall in July." }
    Team.acme.lists([again, company_teaser, payday][each(0, 1)..])
    Team.inner.lists([Post { ..edited, published: march(5) }, teams_pick])
    expect_feed([Post { ..edited, updated: march(5) }, payday])
  })
}

// Payments' post as it's shown if its teaser came first.
const teased = team_post.in_place_of(company_teaser)

test "a post goes to the team from a teaser that came first, whatever that has become"
    with scenarios {
  with_tool(() => {
    configure([:acme, :inner])
    Team.acme.lists([company_teaser])
    Team.inner.lists([])
    expect_feed([company_teaser])

    later: List<Post> = each(
      [company_teaser],
      [],
      [Post { ..company_teaser, link: "https://acme.example/" }],
      [Post { ..company_teaser, link: "https://talks.example/2026" }],
    )

    Team.acme.lists(later)
    Team.inner.lists([team_post])
    expect_feed([teased])
  })
}

test "a link stays on the company's site unless a nearer blog in the config carries the post"
    with scenarios {
  early_pick = pick_of(team_post.link, "urn:x:7", 1)
  with_tool(() => {
    configure([:digest, :acme, :inner])
    Team.digest.lists([early_pick])
    Team.acme.lists([company_teaser])
    Team.inner.lists([])
    expect_feed([company_teaser])

    Team.inner.lists([team_post])
    expect_feed([teased])

    configure([:digest, :acme])
    expect_feed([Post { ..company_teaser, updated: march(4) }])
  })
}

test "nearness doesn't rank blogs that each link to a page of their own" with scenarios {
  mirrored = Post { ..team_post, id: payday.id }
  with_tool(() => {
    configure([:inner, :acme])
    Team.acme.lists([payday])
    Team.inner.lists([mirrored])
    expect_feed([payday])
  })
}
