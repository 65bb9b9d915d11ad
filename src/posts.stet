// Finds who is signed on to some berths, and how their papers stand.
part of executor

// The person in a berth. `lacking` has the requirements that they don't meet, in order of name.
pub data Hand { shard: Size, slot: Key, lacking: List<Text> }

// A berth, which is open if it has no hand. `by_name` has its kinds' positions in `covers`.
pub data Post { berth: Berth, by_name: List<Size>, hand: Hand? = none }

pub fn Post.is_problem(self) -> Bool { not (@hand is some(hand) and hand.lacking.is_empty()) }

// One shard's hands, each with the position of their post, and what it takes to print them.
pub data Papers { hands: List<(Size, Hand)>, listing: Listing, covers: List<Cover?> }

// All that it takes to print some berths' crew, with nothing left to read.
pub data Manning { posts: List<Post>, papers: List<Papers>, format: Format }

// With no berths, it's about all of them. They're in order of their voyages.
pub fn manning(database: Database, asked: [Text], format: Format) -> Manning {
  var kinds = Kinds {}, posts = List<Post>(), positions = Map<Text, Size>()
  berths = chosen_berths(database, asked)
  for berth in berths {
    positions[berth.id] = posts.size
    posts.push(Post { berth, by_name: kinds.positions_of(berth.kinds) })
  }

  numbers = kinds.names.map(name => database.schema.kinds.get(name))
  terms = terms_for(database, berths)
  papers = cores.map(database.schema.shard_positions(), at => {
    located = database.signons_in(at).filter(one => positions.has(one.berth))
    if located.is_empty() {
      return Papers { hands: [], listing: Listing.empty(), covers: [] }
    }

    shard = database.schema.shards[at]
    var executor = Executor.new(database.file, shard, terms, numbers)
    var hands = List<(Size, Hand)>(), listed = bitmaps.no_slots(shard.people)
    for one in located {
      post = positions[one.berth]
      lacking = executor.lacking(posts[post], one.slot)
      hands.push((post, Hand { shard: at, slot: one.slot, lacking }))
      bitmaps.add(edit listed, one.slot)
    }

    listing = Listing.read(database.file, shard, listed, format)
    Papers { hands, listing, covers: take executor.covers }
  })

  for own in papers {
    for (post, hand) in own.hands { posts[post].hand = hand }
  }

  Manning { posts, papers, format }
}

// Names each of a berth's requirements that this person lacks on some day of the voyage.
fn Executor.lacking(edit self, post: Post, slot: Key) -> List<Text> {
  claim every index: List<Cover> {
    if succeeds and @has_read_from(index) {
      result.size == gaps(index, post.by_name, slot, post.berth.voyage)
    }
  }

  var lacking = List<Text>()
  for at, kind in post.by_name {
    if not @are_covered(kind, [u32(slot)], post.berth.voyage)[0] {
      lacking.push(post.berth.kinds[at])
    }
  }

  lacking
}
