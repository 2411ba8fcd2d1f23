// Calls to the servers. They only read, so a call that fails can simply be made again.
import error
import json { Json }
import settings
import web
import ./notes { Note }
import ./results { Published }

pub type ResultsServer { api: web.Client }
pub type ScoutingServer { api: web.Client }

fn client_for(url: Url, take auth: web.Auth?) -> web.Client {
  retry = web.Retry { max_attempts: 3, statuses: [429, 500, 502, 503, 504], time_limit: 1m }
  web.Client { site: web.site(url), auth, retry }
}

pub fn ResultsServer.from_settings() -> ResultsServer {
  url = settings.url("RESULTS_URL") else fail error.other("RESULTS_URL isn't set")
  auth = if settings.has("RESULTS_TOKEN") {
    web.bearer_from_env("RESULTS_TOKEN", url)
  } else {
    none
  }

  ResultsServer { api: client_for(url, auth) }
}

pub fn ResultsServer.fetch(self, event: Str) -> Published {
  @api.get_json<Published>("/events/{event}/results")
}

pub fn ScoutingServer.from_settings() -> ScoutingServer {
  url = settings.url("SCOUTING_URL") else fail error.other("SCOUTING_URL isn't set")
  auth = if settings.has("SCOUTING_TOKEN") {
    web.bearer_from_env("SCOUTING_TOKEN", url)
  } else {
    none
  }

  ScoutingServer { api: client_for(url, auth) }
}

// Each note is read by itself, so that one student's slip doesn't cost all the others.
data NoteList is Json { notes: List<json.RawJson> }

// `position` counts from 1, in the server's list.
pub data Unreadable { position: Int, reason: Text }
pub data Scouting { notes: List<Note> = [], unreadable: List<Unreadable> = [] }

pub fn ScoutingServer.fetch(self, event: Str) -> Scouting {
  // Each note that the server sent is either read or reported.
  claim if succeeds {
    any web.Client.get_json<NoteList> returned sent {
      result.notes.size + result.unreadable.size == sent.notes.size
    }
  }

  var scouting = Scouting {}
  for index, raw in @api.get_json<NoteList>("/events/{event}/notes").notes {
    invariant scouting.notes.size + scouting.unreadable.size == index

    note = raw.decode<Note>() catch e {
      scouting.unreadable.push(Unreadable {
        position: index + 1,
        reason: "{e.path} {e.reason}".trim(),
      })

      continue
    }

    scouting.notes.push(note)
  }

  scouting
}
