// Works out who does what on one day, from plain facts about that day.
import ./matching { Candidate }

// Where a stand-in stands on one duty for one day. A yes is `booked` once an absence relies on it.
pub type Reply = asked | declined | accepted | booked

pub fn Reply.is_yes(self) -> Bool { self is :accepted | :booked }

pub data Need { duty_id: Text, holder_id: Text, trained_ids: List<Text> }

pub data Day {
  needs: List<Need>,
  absent: Set<Text> = Set(),
  hoping_for_leave: Set<Text> = Set(),
  passed_over: Set<Text> = Set(),             // They didn't answer, so others are asked first.
  replies: Map<(Text, Text), Reply> = Map(),  // by duty and person
}

pub fn Day.without(self, person: Str) -> Day {
  var day = copy self
  day.absent.add(person)
  day
}

pub type Filling = holder | stand_in(Reply) | nobody

pub data Post { duty_id: Text, person_id: Text?, filling: Filling }

pub fn Post.is_settled(self) -> Bool { @filling is :holder | :stand_in(:accepted | :booked) }

// These go from best to worst. A day is `declined` if the duties could all be filled, but only with
// someone who has said no.
pub type Verdict = covered | waiting | declined | uncoverable

pub fn Verdict.is_stuck(self) -> Bool { self is :declined | :uncoverable }

// On an uncoverable day, `bottleneck` is a set of duties that have too few people between them.
pub data Plan { posts: List<Post>, verdict: Verdict, bottleneck: List<Need> }

// The duty and the person, for each post that isn't filled by its holder.
pub fn Plan.stand_ins(self) -> List<(Text, Text)> {
  @posts
    .filter(post => post.filling is :stand_in(_))
    .filter_map(post => some((copy post.duty_id, copy try post.person_id)))
}

// `people` has a different available, trained person for each duty. Replies play no part in this.
spec fn Day.is_filled_by(self, people: [Text]) -> Bool {
  people.size == @needs.size and every i in 0..people.size {
    @can_do(people[i], @needs[i]) and every j in 0..people.size { i == j or people[i] != people[j] }
  }
}

spec fn Day.can_do(self, person: Str, need: Need) -> Bool {
  not @absent.has(person) and (person == need.holder_id or need.trained_ids.has(person))
}

pub fn Day.plan(self) -> Plan {
  claim result.posts.size == @needs.size
  claim every i in 0..@needs.size { result.posts[i].duty_id == @needs[i].duty_id }

  // Nobody covers two duties, and everyone on a duty is at work and trained for it.
  claim every i in 0..@needs.size {
    if result.posts[i].person_id is some(person) {
      @can_do(person, @needs[i])
        and every j in 0..@needs.size { i == j or result.posts[j].person_id != person }
    }
  }

  // A day is uncoverable just when a duty is left empty, and then no assignment fills them all.
  claim (result.verdict is :uncoverable) == any post in result.posts { post.person_id is none }
  claim if result.verdict is :uncoverable {
    every people: List<Text> { not @is_filled_by(people) }
  }

  // On a covered day, each duty has its holder or someone who has said yes to it.
  claim if result.verdict is :covered {
    every i in 0..@needs.size {
      result.posts[i].person_id is some(person)
        and (person == @needs[i].holder_id
          or @replies.get((@needs[i].duty_id, person)) is some(:accepted | :booked))
    }
  }

  found = matching.cheapest(@needs.map(need => @candidates(need)))
  posts = List.filled_by(@needs.size, i => @post(@needs[i], found.lineup[i]))
  Plan { verdict: verdict_on(posts), posts, bottleneck: found.bottleneck.map(i => copy @needs[i]) }
}

// Whether to book someone. A plan may ask a booked stand-in to move, and they then keep their
// booking until they've agreed, or someone else has agreed to take it over.
pub fn Day.relies_on(self, plan: Plan, duty_id: Str, person: Str, was_booked: Bool) -> Bool {
  i = @needs.find_where(need => need.duty_id == duty_id) else return false
  if person == @needs[i].holder_id { return false }
  if plan.posts[i].is_settled() { return plan.posts[i].person_id == person }
  was_booked
    and @needs[i].trained_ids.has(person)
    and not @absent.has(person)
    and not plan.posts.any(post => post.is_settled() and post.person_id == person)
}

// Those who hope for the day off and could have it, as this person could, but not both together.
pub fn Day.rivals_of(self, person: Str) -> List<Text> {
  if not @can_spare(person) { return [] }
  short_handed = @without(person)
  @hoping_for_leave.keys().filter(rival => not short_handed.can_spare(rival) and @can_spare(rival))
}

fn Day.can_spare(self, person: Str) -> Bool { @without(person).plan().verdict is not :uncoverable }

fn Day.candidates(self, need: Need) -> List<Candidate> {
  var everyone: List<Text> = [need.holder_id]
  everyone.extend(need.trained_ids)
  everyone
    .filter(person => not @absent.has(person))
    .map(person => Candidate { person, cost: @cost(need, person) })
}

// Each kind of cost dwarfs the one before, so nobody new is asked while those who have agreed will
// do.
fn Day.cost(self, need: Need, person: Str) -> Size {
  if person == need.holder_id { return 0 }
  kind = match @reply(need, person) {
    :booked => 1_000
    :accepted => 1_000_000
    :asked if @passed_over.has(person) => 1_000_000_000_000
    :asked => if @has_other_plans(person) { 3_000_000_000 } else { 1_000_000_000 }
    :declined => 1_000_000_000_000_000
  }

  kind + min(need.trained_ids.find(person) else 0, 999)
}

fn Day.reply(self, need: Need, person: Str) -> Reply {
  @replies.get((need.duty_id, person)) else :asked
}

// They've asked for the day off, or have already answered about another duty.
fn Day.has_other_plans(self, person: Str) -> Bool {
  @hoping_for_leave.has(person)
    or @replies.any((key, reply) => key.1 == person and reply is not :asked)
}

fn Day.post(self, need: Need, chosen: Candidate?) -> Post {
  person = chosen?.person
    else return Post { duty_id: need.duty_id, person_id: none, filling: :nobody }
  filling: Filling = if person == need.holder_id {
    :holder
  } else {
    :stand_in(@reply(need, person))
  }

  Post { duty_id: need.duty_id, person_id: person, filling }
}

fn verdict_on(posts: [Post]) -> Verdict {
  if posts.any(post => post.filling is :nobody) { return :uncoverable }
  if posts.any(post => post.filling is :stand_in(:declined)) { return :declined }
  if posts.any(post => post.filling is :stand_in(:asked)) { return :waiting }
  :covered
}
