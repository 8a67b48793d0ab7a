// Works out who does what on one day, from plain facts about that day. preference.stet says whom it
// chooses.
part cover_proof
part moves
part noes
part preference

import ./matching { Candidate, Lineup, Matching }

// Where a stand-in stands on one duty for one day. A yes is `booked` once an absence relies on it.
pub type Reply = asked | declined | accepted | booked

pub fn Reply.is_yes(self) -> Bool { self is :accepted | :booked }

// `holder_id` is that day's usual holder, who may be the duty's partner, and so in `trained_ids`
// too.
pub data Need { duty_id: Text, holder_id: Text, trained_ids: List<Text> }

pub data Day {
  needs: List<Need>,
  absent: Set<Text> = Set(),
  hoping_for_leave: Set<Text> = Set(),
  passed_over: List<Text> = [],  // They didn't answer. Each is here once, and the latest is last.
  replies: Map<(Text, Text), Reply> = Map(),  // by duty and person
  taken_back: List<(Text, Text)> = [],  // The keys that used to have a no. The latest is last.
}

pub fn Day.without(self, person: Str) -> Day {
  var day = copy self
  day.absent.add(person)
  day
}

// Sends someone to the back of the line.
pub fn Day.pass_over(edit self, person: Str) {
  @passed_over.retain(other => other != person)
  @passed_over.push(person)
}

pub type Filling = holder | stand_in(Reply) | nobody

pub data Post { duty_id: Text, person_id: Text?, filling: Filling }

pub fn Post.is_settled(self) -> Bool { @filling is :holder | :stand_in(:accepted | :booked) }

// These go from best to worst. A day is `declined` if the duties could all be filled, but only with
// someone who has said no.
pub type Verdict = covered | waiting | declined | uncoverable

pub fn Verdict.is_stuck(self) -> Bool { self is :declined | :uncoverable }

// On an uncoverable day, `bottleneck` is a set of duties that have too few people between them.
pub data Plan { posts: List<Post>, verdict: Verdict, bottleneck: List<Need> }

// The duty and the person, for each post that isn't filled by its holder.
pub fn Plan.stand_ins(self) -> List<(Text, Text)> {
  @posts
    .filter(post => post.filling is :stand_in(_))
    .filter_map(post => some((copy post.duty_id, copy try post.person_id)))
}

// `people` has a different available, trained person for each duty. Replies play no part in this.
pub spec fn Day.is_filled_by(self, people: [Text]) -> Bool {
  people.size == @needs.size and every i in 0..people.size {
    @can_do(people[i], @needs[i]) and every j in 0..people.size { i == j or people[i] != people[j] }
  }
}

// Each of them is also the duty's holder, or has said yes to it.
pub spec fn Day.is_covered_by(self, people: [Text]) -> Bool {
  @is_filled_by(people) and every i in 0..people.size { @has_agreed(people[i], @needs[i]) }
}

spec fn Day.can_do(self, person: Str, need: Need) -> Bool {
  not @absent.has(person) and (person == need.holder_id or need.trained_ids.has(person))
}

spec fn Day.has_agreed(self, person: Str, need: Need) -> Bool {
  person == need.holder_id or @replies.get((need.duty_id, person)) is some(:accepted | :booked)
}

// Nobody covers two duties, and everyone on a duty is at work and trained for it. A post is settled
// just when it has its holder, or someone who has said yes to it.
pub spec fn Day.has_sound_posts(self, posts: [Post]) -> Bool {
  posts.size == @needs.size and every i in 0..posts.size {
    posts[i].duty_id == @needs[i].duty_id
      and if posts[i].person_id is some(person) {
        @can_do(person, @needs[i])
          and posts[i].is_settled() == @has_agreed(person, @needs[i])
          and every j in 0..posts.size { i == j or posts[j].person_id != person }
      } else {
        not posts[i].is_settled()
      }
  }
}

// An uncoverable day has an empty duty, and the only other day that may have one is declined.
pub spec fn Plan.shows_its_gaps(self) -> Bool {
  if any post in @posts { post.person_id is none } {
    @verdict.is_stuck()
  } else {
    @verdict is not :uncoverable
  }
}

pub fn Day.plan(self) -> Plan {
  claim @has_sound_posts(result.posts)

  // A day is uncoverable just when no assignment fills every duty.
  claim (result.verdict is :uncoverable) == every people: List<Text> { not @is_filled_by(people) }
  claim result.shows_its_gaps()

  // A day is covered just when every post is settled, and it is if those who have agreed will do.
  claim (result.verdict is :covered) == every post in result.posts { post.is_settled() }
  claim result.verdict is :covered or every people: List<Text> { not @is_covered_by(people) }

  if @match_the_willing() is some(willing) {
    proof full_lineup_fills(self, willing.lineup)
    return Plan { verdict: :covered, posts: @posts(willing.lineup), bottleneck: [] }
  }

  day = @narrowed()
  draft = day.draft()
  found = draft.matching
  lineup = day.keep_yeses(draft.lineup)
  proof full_lineup_fills(self, found.lineup)
  proof full_lineup_fills(self, lineup)
  posts = @posts(lineup)
  verdict = if found.lineup.has(none) { :uncoverable } else { verdict_on(posts) }
  Plan { verdict, posts, bottleneck: found.bottleneck.map(i => copy @needs[i]) }
}

// A day is planned once for each request on it, and most duties just keep their holder. So this
// leaves out the stand-ins of every duty that no gap could move to.
fn Day.narrowed(self) -> Day {
  claim every lineup: List<Candidate?> { @allows(lineup) or not result.allows(lineup) }
  claim if any people: List<Text> { @is_filled_by(people) } {
    any people: List<Text> { result.is_filled_by(people) }
  }

  unsettled = @unsettled()
  day = Day {
    needs: @needs.map(need => if unsettled.has(need.holder_id) {
      need
    } else {
      Need { duty_id: need.duty_id, holder_id: need.holder_id, trained_ids: [] }
    }),
    absent: @absent,
    hoping_for_leave: @hoping_for_leave,
    passed_over: @passed_over,
    replies: @replies,
    taken_back: @taken_back,
  }

  // Nobody else could use the other holders, so any assignment works with them on their own duties.
  prove every people: List<Text> {
    not @is_filled_by(people) or day.is_filled_by(range_list(0, @needs.size).map(i => {
      if unsettled.has(@needs[i].holder_id) { people[i] } else { @needs[i].holder_id }
    }))
  }

  day
}

// Those who are absent or hold two duties, whoever could stand in for one of them, and so on.
fn Day.unsettled(self) -> Set<Text> {
  claim @has_absent_and_doubled(result, @needs.size)
  claim every need in @needs { not result.has(need.holder_id) or has_trained(result, need) }

  var people = copy @absent, holders = Set<Text>()
  for done, need in @needs {
    invariant @has_absent_and_doubled(people, done)
    invariant every i in 0..done { holders.has(@needs[i].holder_id) }

    if holders.has(need.holder_id) { people.add(need.holder_id) }
    holders.add(need.holder_id)
  }

  var is_open = List.filled(@needs.size, false)
  loop {
    invariant @has_absent_and_doubled(people, @needs.size) and is_open.size == @needs.size

    var has_grown = false
    for i, need in @needs {
      invariant @has_absent_and_doubled(people, @needs.size) and is_open.size == @needs.size
      invariant every j in 0..@needs.size { not is_open[j] or has_trained(people, @needs[j]) }
      invariant has_grown or every j in 0..i { is_open[j] or not people.has(@needs[j].holder_id) }

      if is_open[i] or not people.has(need.holder_id) { continue }
      people.extend(need.trained_ids)
      (is_open[i], has_grown) = (true, true)
    }

    if not has_grown { return people }
  }
}

fn Day.posts(self, lineup: [Candidate?]) -> List<Post> {
  List.filled_by(@needs.size, i => @post(@needs[i], lineup[i]))
}

spec fn Day.allows(self, lineup: [Candidate?]) -> Bool {
  lineup.size == @needs.size and every i in 0..lineup.size {
    if lineup[i] is some(chosen) {
      @can_do(chosen.person, @needs[i])
        and every j in 0..lineup.size { i == j or lineup[j]?.person != chosen.person }
    }
  }
}

// Those who hope for the day off and could have it, as this person could, but not both together.
pub fn Day.rivals_of(self, person: Str) -> List<Text> {
  if not @can_spare(person) { return [] }
  short_handed = @without(person)
  @hoping_for_leave.keys().filter(rival => not short_handed.can_spare(rival) and @can_spare(rival))
}

fn Day.can_spare(self, person: Str) -> Bool { @without(person).plan().verdict is not :uncoverable }

fn Day.available(self, need: Need) -> List<Text> {
  claim every person: Text { result.has(person) == @can_do(person, need) }

  var everyone: List<Text> = [need.holder_id]
  everyone.extend(need.trained_ids)
  everyone.retain(person => not @absent.has(person))
  everyone
}

fn Day.reply(self, need: Need, person: Str) -> Reply {
  @replies.get((need.duty_id, person)) else :asked
}

fn Day.post(self, need: Need, chosen: Candidate?) -> Post {
  person = chosen?.person
    else return Post { duty_id: need.duty_id, person_id: none, filling: :nobody }
  filling: Filling = if person == need.holder_id {
    :holder
  } else {
    :stand_in(@reply(need, person))
  }

  Post { duty_id: need.duty_id, person_id: person, filling }
}

// For a day on which every duty could be filled.
fn verdict_on(posts: [Post]) -> Verdict {
  if posts.any(post => post.filling is :nobody | :stand_in(:declined)) { return :declined }
  if posts.any(post => post.filling is :stand_in(:asked)) { return :waiting }
  :covered
}
