// The partner's API, which README.md describes.
import error
import json { Json }
import settings
import web
import ./figures { History }

pub type Partner { api: web.Client }

// Every call only reads, so one that fails can be made again.
pub fn configured() -> Partner {
  url = settings.url("PARTNER_URL") else fail error.other("PARTNER_URL isn't set")
  Partner { api: web.Client { site: web.site(url), timeout: 30s, retry: web.Retry {} } }
}

data Catalog is Json { episodes: List<Text> }

pub fn Partner.episode_ids(self) -> List<Text> { @api.get_json<Catalog>("/episodes").episodes }

pub fn Partner.history(self, id: Str) -> History { @api.get_json<History>("/episodes/{id}") }
