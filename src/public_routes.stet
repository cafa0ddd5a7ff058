// What anyone may read. These handlers are given the archive alone, and package.stet keeps this
// module from the rest of the data, so no draft or embargoed figure can affect a reply.
import error
import format
import json { Json }
import time { YearMonth }
import server/http { Anyone, Request }
import server/verbs { Verbs }
import ./archive { Archive, Edition }
import ./release { Bulletin }
import ./state { read_archive }

pub fn add_routes(edit router: http.Router<Text>) {
  router.read("GET /releases", list)
  router.read("GET /releases/:release", show)
}

// A path names a release by its number, or as "latest".
fn find(archive: Archive, release: Str) -> (Int, Edition) {
  number = if release == "latest" { archive.latest_number() } else { error.found(release.to_int()) }
  (number, error.found(archive.editions.get(number)))
}

data Wanted is http.Query { from: Text = "" }
data Listed { number: Int, month: YearMonth, published_at: Moment }
data Listing is Json { releases: List<Listed>, next: Text? }

fn list(_: Anyone, request: Request, wanted: Wanted) -> Listing {
  read_archive(request, archive => {
    page = archive.editions.all().reversed().page(wanted.from, 200, (number, edition) => {
      Listed { number, month: edition.month, published_at: edition.published_at }
    })

    Listing { releases: page.items, next: page.next }
  })
}

data Published is Json { number: Int, published_at: Moment, bulletin: format.Flat<Bulletin> }

fn show(_: Anyone, request: Request, release: Str) -> Published {
  read_archive(request, archive => {
    (number, edition) = find(archive, release)
    bulletin = archive.bulletins.get(number) else panic("a release's pieces are saved together")
    Published { number, published_at: edition.published_at, bulletin: format.Flat(bulletin) }
  })
}
