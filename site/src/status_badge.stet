// Where a hall's revision stands, as it's shown on its card and beside its name.
import ../../share/status { Status }

pub view StatusBadge(status: Status) { <span class="badge {status.tone}">{status.title}</span> }
