// Which of a plan's moves are made now. A plan for a day with a gap may rest on people who haven't
// agreed, and until they have, everyone who would leave a duty empty stays where they are.
part of cover

// Who is on each duty, if anyone, whatever a plan may propose.
pub type Rota = List<Text?>

// A duty has its booked stand-in if they can do it, or else its holder if they're free.
pub fn Day.rota(self, booked: [(Text, Text)]) -> Rota {
  claim @is_rota(result, booked)

  @needs.map(need => @person_on(need, booked))
}

fn Day.person_on(self, need: Need, booked: [(Text, Text)]) -> Text? {
  if need.trained_ids.first_where(person => @can_keep(booked, need, person)) is some(stand_in) {
    return stand_in
  }

  is_elsewhere = @needs.any(other => @can_keep(booked, other, need.holder_id))
  if is_elsewhere or @absent.has(need.holder_id) { none } else { need.holder_id }
}

pub fn Day.can_keep(self, booked: [(Text, Text)], need: Need, person: Text) -> Bool {
  need.trained_ids.has(person)
    and booked.has((need.duty_id, person))
    and person != need.holder_id
    and not @absent.has(person)
}

pub spec fn Day.is_rota(self, rota: [Text?], booked: [(Text, Text)]) -> Bool {
  rota.size == @needs.size and every i in 0..rota.size {
    if rota[i] is some(person) {
      @is_on(booked, i, person)
    } else {
      every person: Text { not @is_on(booked, i, person) }
    }
  }
}

pub spec fn Day.is_on(self, booked: [(Text, Text)], i: Int, person: Text) -> Bool {
  @can_keep(booked, @needs[i], person)
    or (person == @needs[i].holder_id
      and not @absent.has(person)
      and every other: Text { not @can_keep(booked, @needs[i], other) }
      and every j in 0..@needs.size { not @can_keep(booked, @needs[j], person) })
}

// The holders whom a plan sends back to a duty that has nobody, or only someone who goes back too.
pub fn Day.sent_back(self, plan: Plan, rota: [Text?]) -> List<Text> {
  proved require plan.posts.size == @needs.size and rota.size == @needs.size
  claim @sends_back(plan.posts, rota, result)

  var people = List<Text>()
  while @find_duty(i => goes_back_next(@needs[i], plan.posts[i], rota[i], people)) is some(i) {
    invariant @sends_back(plan.posts, rota, people)

    people.push(@needs[i].holder_id)
  }

  people
}

fn goes_back_next(need: Need, post: Post, on_duty: Text?, gone_back: [Text]) -> Bool {
  is_vacated = on_duty is not some(other) or gone_back.has(other)
  is_vacated and post.person_id == need.holder_id and not gone_back.has(need.holder_id)
}

pub spec fn Day.sends_back(self, posts: [Post], rota: [Text?], people: [Text]) -> Bool {
  every person in people {
    any i in 0..@needs.size {
      @needs[i].holder_id == person
        and posts[i].person_id == person
        and if rota[i] is some(other) { people.has(other) }
    }
  }
}

// The part of a plan that can be acted on now. Unless the person is sent back, a move that would
// leave another duty empty has to wait, and so does any move that relies on that one.
pub fn Day.firm_posts(self, plan: Plan, rota: [Text?], sent_back: [Text]) -> List<Post> {
  proved require @has_sound_posts(plan.posts) and rota.size == @needs.size
  proved require @sends_back(plan.posts, rota, sent_back)
  claim @has_sound_posts(result) and @sends_back(result, rota, sent_back)
  claim empties_no_duty(result, rota, sent_back)
  claim if every post in plan.posts { post.is_settled() } { result == plan.posts }

  var posts = copy plan.posts
  while @find_duty(i => has_to_wait(posts[i], posts, rota, sent_back)) is some(i) {
    invariant @has_sound_posts(posts) and @sends_back(posts, rota, sent_back)
    invariant if every post in plan.posts { post.is_settled() } { posts == plan.posts }

    posts[i] = @post(@needs[i], none)
  }

  posts
}

fn Day.find_duty(self, is_wanted: fn(Int) -> Bool) -> Int? {
  List.filled_by(@needs.size, i => i).find_where(is_wanted)
}

fn has_to_wait(post: Post, posts: [Post], rota: [Text?], sent_back: [Text]) -> Bool {
  person = post.person_id else return false
  post.is_settled()
    and not sent_back.has(person)
    and any i in 0..rota.size { rota[i] == person and not posts[i].is_settled() }
}

pub spec fn empties_no_duty(posts: [Post], rota: [Text?], sent_back: [Text]) -> Bool {
  every from in 0..posts.size {
    every to in 0..posts.size {
      if rota[from] is some(person) and posts[to].is_settled() and posts[to].person_id == person {
        posts[from].is_settled() or sent_back.has(person)
      }
    }
  }
}

// Whether to book someone, given the firm posts. A booking stands until one of those replaces it.
pub fn Day.relies_on(self, posts: [Post], duty_id: Str, person: Str, was_booked: Bool) -> Bool {
  proved require posts.size == @needs.size and @lists_each_duty_once()
  claim if result {
    any at in 0..@needs.size { @needs[at].duty_id == duty_id }
  }

  claim every at in 0..@needs.size {
    @needs[at].duty_id != duty_id or result == @books(posts, at, person, was_booked)
  }

  i = @needs.find_where(need => need.duty_id == duty_id) else return false
  if person == @needs[i].holder_id { return false }
  if posts[i].is_settled() { return posts[i].person_id == person }
  was_booked
    and @needs[i].trained_ids.has(person)
    and not @absent.has(person)
    and not posts.any(post => post.is_settled() and post.person_id == person)
}

pub spec fn Day.lists_each_duty_once(self) -> Bool {
  every i in 0..@needs.size {
    every j in 0..@needs.size { i == j or @needs[i].duty_id != @needs[j].duty_id }
  }
}

pub spec fn Day.books(self, posts: [Post], i: Int, person: Str, was_booked: Bool) -> Bool {
  person != @needs[i].holder_id
    and if posts[i].is_settled() {
      posts[i].person_id == person
    } else {
      was_booked
        and @can_do(person, @needs[i])
        and every j in 0..posts.size { not posts[j].is_settled() or posts[j].person_id != person }
    }
}
