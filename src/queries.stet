// Answers the requests that only read.
import ./interface { entry_text, floor_reply, id_list, is_ending_reply, name_list }
import ./minutes { list_text }
import ./procedure { is_question, stack }
import ./protocol { Query }
import ./state { State }

pub fn run(state: State, query: Query) -> Text {
  claim if query is :floor(name) | :show(name, _) | :entry(name, _) | :waiting(name)
      and state.stored_meeting(name) is none {
    fails :no_meeting
  }

  claim if query is :floor(name) and state.stored_meeting(name) is some(meeting) {
    succeeds and result == floor_reply(meeting.latest, meeting.floor)
  }

  claim if query is :entry(name, number) and state.stored_meeting(name) is not none {
    if state.stored_entry(name, number) is some(entry) {
      succeeds and result == "OK {number} " + entry_text(entry)
    } else {
      fails :no_entry
    }
  }

  // A pending item is shown with its question as it stands.
  claim if query is :show(name, id)
      and state.stored_meeting(name) is some(meeting)
      and stack(meeting.floor).find_where(item => item.id == id) is some(at) {
    succeeds
      and result.strip_prefix("OK {id} PENDING ") is some(question)
      and is_question(question, stack(meeting.floor), at)
  }

  // Any other item is shown as an entry in its meeting's minutes says that it ended.
  claim if query is :show(name, id)
      and state.stored_meeting(name) is some(meeting)
      and stack(meeting.floor).find_where(item => item.id == id) is none {
    if 1 <= id <= meeting.item_count {
      succeeds and any number: Int {
        state.stored_entry(name, number) is some(entry)
          and is_ending_reply(result, id, entry, state.stored_destination(name, entry))
      }
    } else {
      fails :no_item
    }
  }

  claim if query is :waiting(name) and state.stored_meeting(name) is not none {
    succeeds and any ids: List<Int> {
      state.are_waiting_ids(name, ids) and result == "OK " + id_list(ids)
    }
  }

  claim if query is :list {
    succeeds and result == "OK " + name_list(state.stored_names())
  }

  match query {
    :floor(name) => {
      meeting = state.meeting(name)
      "OK {meeting.latest} {meeting.floor.state_name()} {list_text(meeting.floor.pending_ids())}"
    }
    :show(name, id) => {
      meeting = state.meeting(name)
      if meeting.floor.question(id) is some(question) { return "OK {id} PENDING {question}" }

      meeting.check_exists(id)
      ending = state.ending(name, id)
      "OK {id} {ending.status} {ending.question}"
    }
    :entry(name, number) => "OK {number} {state.entry(name, number).text()}"
    :waiting(name) => "OK {list_text(state.waiting_ids(name))}"
    :list => "OK {list_text(state.meeting_names())}"
  }
}
