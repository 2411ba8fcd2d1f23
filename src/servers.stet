// Calls to the servers. They only read, so a call that fails can simply be made again.
import error
import settings
import web
import ./results { Published }

pub type ResultsServer { api: web.Client }

fn client_for(url: Url, take auth: web.Auth?) -> web.Client {
  retry = web.Retry { max_attempts: 3, statuses: [429, 500, 502, 503, 504], time_limit: 1m }
  web.Client { site: web.site(url), auth, retry }
}

pub fn ResultsServer.from_settings() -> ResultsServer {
  url = settings.url("RESULTS_URL") else fail error.other("RESULTS_URL isn't set")
  auth = if settings.has("RESULTS_TOKEN") {
    web.bearer_from_env("RESULTS_TOKEN", url)
  } else {
    none
  }

  ResultsServer { api: client_for(url, auth) }
}

pub fn ResultsServer.fetch(self, event: Str) -> Published {
  @api.get_json<Published>("/events/{event}/results")
}
