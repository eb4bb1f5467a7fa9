// The dialog in which a hillside is chosen.
import widgets/dialog
import ../hillside { Hillside, Own }
import ../levels { Level }
import ../progress { Challenge }
import ../rules/moves { Side }
import ../rules/square { name_of }
import ../sharing
import ../shelf { Listing }
import ../words
import ./thumbnail { Thumbnail }

pub view Hillsides(on.choose: Hillside, on.make, on.close) {
  live kept = shelf.follow()

  action delete(own: Own) {
    skip if running

    if await dialog.confirm("Delete “{own.name}”?", accept: "Delete", is_destructive: true) {
      shelf.delete(own.design)
    }
  }

  <dialog.Dialog class="hillsides" aria-label="Hillsides" on.close={on.close()}>
    <header>
      <h2>"Choose a hillside"</h2>
      <button class="primary" on.click={on.make()}>"Make a hillside"</button>
      <button class="ghost" autofocus on.click={on.close()}>"Close"</button>
    </header>
    <div class="cards" tabindex="-1">
      for level in Level.all {
        <Card
          shown={:level(level)}
          blurb={level.blurb}
          wins={Side.all.filter(side => progress.has_won(Challenge { level, side }))}
          on.choose={on.choose(:level(level))}
        />
      }
      for listing in @kept.listings key listing.own.design {
        <OwnCard
          listing={listing}
          on.choose={on.choose(:own(listing.own))}
          on.delete={delete(listing.own)}
        />
      }
    </div>
  </dialog.Dialog>
}

view OwnCard(listing: Listing, on.choose, on.delete) {
  live start = listing.own.design.start

  <div class="own">
    <Card
      shown={:own(listing.own)}
      blurb="The hare starts {@start.coat.name} on {name_of(@start.hare)}, Rust on {name_of(@start.rust)} and Ash on {name_of(@start.ash)}."
      wins={Side.all.filter(side => listing.won_as == side)}
      on.choose={on.choose()}
    />
    <div class="row">
      <button
        class="ghost small"
        aria-label="Copy link to {listing.own.name}"
        on.click={sharing.copy_link(listing.own)}
      >
        "Copy link"
      </button>
      <button class="ghost small" aria-label="Delete {listing.own.name}" on.click={on.delete()}>
        "Delete"
      </button>
    </div>
  </div>
}

view Card(shown: Hillside, blurb: Str, wins: [Side], on.choose) {
  <button class="plain hillside" on.click={on.choose()}>
    <Thumbnail subject={shown}/>
    <strong>{shown.title()}</strong>
    <span class="caption">"{words.days(shown.hill())}. {blurb}"</span>
    <span class="wins">
      for side in wins { <span class="badge success">"Won as {side.name}"</span> }
    </span>
  </button>
}
