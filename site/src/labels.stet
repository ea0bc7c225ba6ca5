// Small pieces that several screens show.
import ../../share/sides { Side }

pub view SideLabel(side: Side) { <span class="side-label {side.name}">{side.label}</span> }
