// A short list of requests, each of which opens its own screen.
import ../../share/request { request_name }
import ../../src/requests { Summary }
import ./layout { StageBadge }
import ./words

// On a mold's own screen, each row names who asked in place of the mold.
pub view RequestList(requests: List<Summary>, names_mold: Bool = false) {
  <ul class="list request-list">
    for request in requests {
      context = if names_mold { [request.mold_name, request.note] } else { [request.requester, ""] }
      <li>
        <div>
          <a href="/requests/{request.id}">{request.setting.text()}</a>
          <small>{words.dotted([request_name(request.id), context[0], context[1]])}</small>
        </div>
        <StageBadge stage={request.stage}/>
      </li>
    }
  </ul>
}
