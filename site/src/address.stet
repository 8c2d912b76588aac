// The page's address, which always names the site, so that a reload, Back and a shared link all
// come to it.
import router
import ./game
import ./journal { Journal }
import ./rescue
import ./site { Site }
import ./sites

fn site_id() -> Text? { router.query("site") }

pub fn site_to_open(journal: Journal) -> Site { sites.find_or_next(site_id(), journal) }

task follow_address {
  restart on site_id()

  if site_id() != game.dig.site.id { game.open(site_to_open(game.journal)) }

  // The address may have named no site, or spelled its id in another way.
  if site_id() != game.dig.site.id { router.replace("?site={game.dig.site.id}") }
}

pub fn go_to_random_lot() {
  // Another tab may have begun a lot, unheard.
  game.read_save_again()
  lots = sites.new_lots(game.journal, game.dig.site.id)
  router.push("?site={rescue.id_of(lots[Random.below(lots.size)])}")
}
