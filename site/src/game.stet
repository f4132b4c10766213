// The page's state, and everything that changes it.
import ./rules/show { Show }

pub var show = Show(:rehearsal, 1)
