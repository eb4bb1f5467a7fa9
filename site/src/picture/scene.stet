// What the picture is asked to show.
import ../rules/hill { Hill }
import ../rules/moves { Position }

pub data Scene { hill: Hill, day: Int, is_dusk: Bool = false, position: Position }
