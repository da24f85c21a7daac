// Who is calling, and which rows they may reach.
import json { Json }

// In order of rank, since the library knows a role by its number. Each includes those before it.
pub type Role = member | reviewer | admin
pub Role is Json
