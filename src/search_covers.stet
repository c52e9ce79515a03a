// Works out whether better shapes have every walk to a stop, without going through the walks.
//
// They do if they have every walk that ends with each of its arrivals. The answer is kept with just
// the hiders that it took, and so also settles each later question that has those among its own.
// Otherwise a hider that some walks lose and others keep would double the questions.

part of search

// What's known of the stops of one search.
type Covers {
  // For each stop, some sets of hiders that between them have every walk to it.
  by_stop: Map<StopNumber, List<List<Place>>> = Map(),
  // At least one walk of each of these isn't hidden, though it may repeat a node.
  open: Set<Walks> = Set(),
}

type Verdict = hidden_by(List<Place>) | open | unknown

// The first `tried` arrivals have only walks that are hidden by `needed`.
data Question { walks: Walks, tried: Size = 0, needed: List<Place> = [] }

fn Covers.hides_all(edit self, searches: [Search], walks: Walks) -> Bool {
  verdict = @verdict(walks)
  if verdict is not :unknown { return verdict is :hidden_by(_) }

  reach = searches[walks.place.search].reach
  var questions: List<Question> = [Question { walks }]
  while edit questions.last() is some(question) {
    stop = question.walks.place.stop
    arrival = reach.stops[stop].arrivals.get(question.tried) else {
      @by_stop.get_or_insert(stop, []).push(replace(edit question.needed, []))
      _ = questions.pop()
      continue
    }

    // The hiders that the earlier arrivals needed are few, and are often enough for this one too.
    narrowed = Walks { place: question.walks.place, hiders: question.needed }
    if @verdict(narrowed.before(searches, arrival)) is :hidden_by(_) {
      question.tried += 1
      continue
    }

    earlier = question.walks.before(searches, arrival)
    match @verdict(earlier) {
      :hidden_by(cover) => question.answer(searches, reach.link_of(arrival), cover)
      :unknown => questions.push(Question { walks: earlier })
      :open => {
        for waiting in take questions { @open.add(waiting.walks) }
        return false
      }
    }
  }

  true
}

fn Covers.verdict(self, walks: Walks) -> Verdict {
  first = walks.hiders.first() else return :open
  if walks.place.stop == origin { return :hidden_by([first]) }
  if walks.has_hider(walks.place) { return :hidden_by([walks.place]) }
  if @open.has(walks) { return :open }

  covers = @by_stop.get(walks.place.stop) else return :unknown
  cover =
    covers.last_where(cover => cover.all(hider => walks.has_hider(hider))) else return :unknown
  :hidden_by(cover)
}

fn Walks.has_hider(self, place: Place) -> Bool {
  @hiders.get(@hiders.partition_point(hider => hider < place)) == place
}

// Goes on to the next arrival, given the hiders that have every walk before this one's link.
fn Question.answer(edit self, searches: [Search], link: LastLink, cover: [Place]) {
  var missing = Set.of(cover)

  // A hider that's in an earlier segment has fewer tests left to fail, so it's likelier to do for
  // the other arrivals too.
  others = @walks.hiders.sorted_by(hider => searches[hider.search].reach.stops[hider.stop].segment)
  for hider in @needed + others {
    if hider.before(searches, link) is some(earlier) and missing.swap_remove(earlier) {
      @needed.push_unique(hider)
    }

    if missing.is_empty() { break }
  }

  @tried += 1
}
