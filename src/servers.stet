// Calls to the servers. They only read, so a call that fails can simply be made again.
import client
import error
import json { Json }
import settings
import web
import ./explanations
import ./notes { Note }
import ./results { Published }

// `setting` is the one that has its address.
type Server { api: web.Client, setting: Text }

// Each server has a type of its own, so that one can't be asked for the other's data. The claims on
// `run` in main.stet also tell the results from the notes by which type's `fetch` returned them.
pub type ResultsServer { server: Server }
pub type ScoutingServer { server: Server }

pub type NotFetched { pub readonly message: Text }

fn Server.from_settings(setting: Literal, token_setting: Literal) -> Server {
  url = settings.url(setting) else fail error.other("{setting} isn't set")
  site = web.site(url) catch e { fail error.other("{setting}: {e}") }
  auth = if settings.has(token_setting) {
    _ = web.origin_for_secrets(url) catch _ {
      fail error.other(
        "{token_setting} needs an https address in {setting}, unless the server is on this machine"
      )
    }

    web.bearer_from_env(token_setting, url)
  } else {
    none
  }

  // Each try has the client's usual 10 seconds.
  retry = web.Retry { max_attempts: 3, statuses: [429, 500, 502, 503, 504], time_limit: 1m }
  Server { api: web.Client { site, auth, retry }, setting }
}

// This makes the call that Client.get_json does, but can tell just how it went wrong.
fn Server.get<T: Json + Owned>(self, path: Url) -> T {
  call = web.Request {
    headers: [("accept", "application/json")],
    decompress: true,
    allow_close_delimited: true,  // JSON that was cut off can't be read.
  }

  // The usual pool logs a failed call in a programmer's words, and we explain each failure
  // ourselves. A quiet one logs nothing. Each server is fetched from once, so no reuse is lost.
  sent = with Http = client.new_pool(quiet: true) { @api.send(path, call) }
  if explanations.of_call(sent, @setting) is some(message) { fail NotFetched { message } }
  response = sent.require_success(call) catch e {
    fail NotFetched { message: e.operator_message() }
  }

  response.parse_json<T>() catch e { fail NotFetched { message: explanations.of_body(e) } }
}

pub fn ResultsServer.from_settings() -> ResultsServer {
  ResultsServer { server: Server.from_settings("RESULTS_URL", "RESULTS_TOKEN") }
}

pub fn ResultsServer.fetch(self, event: Str) -> Published {
  @server.get<Published>("/events/{event}/results")
}

pub fn ScoutingServer.from_settings() -> ScoutingServer {
  ScoutingServer { server: Server.from_settings("SCOUTING_URL", "SCOUTING_TOKEN") }
}

// Each note is read by itself, so that one student's slip doesn't cost all the others.
data NoteList is Json { notes: List<json.RawJson> }

// `position` counts from 1, in the server's list.
pub data Unreadable { position: Int, reason: Text }
pub data Scouting { notes: List<Note> = [], unreadable: List<Unreadable> = [] }

pub fn ScoutingServer.fetch(self, event: Str) -> Scouting {
  // Each note that the server sent is either read or reported.
  claim if succeeds {
    any web.Response.parse_json<NoteList> returned sent {
      result.notes.size + result.unreadable.size == sent.notes.size
    }
  }

  var scouting = Scouting {}
  for index, raw in @server.get<NoteList>("/events/{event}/notes").notes {
    invariant scouting.notes.size + scouting.unreadable.size == index

    note = raw.decode<Note>() catch e {
      scouting.unreadable.push(Unreadable {
        position: index + 1,
        reason: "{e.path} {explanations.without_advice("{e.reason}")}".trim(),
      })

      continue
    }

    scouting.notes.push(note)
  }

  scouting
}
