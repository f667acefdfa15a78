// A Grant with no caller behind it, for tests that don't run the server.
pub fn grant_for(project: Str) -> Grant { Grant { project } }
