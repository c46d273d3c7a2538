// The moment that the kiosks show.
import ./runs

// The page opens on the last thing that goes wrong in the designer's own run.
pub live time = runs.own.findings.last()?.until else runs.own.played.settles_at()
