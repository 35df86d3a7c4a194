// Calls the Python reader in legacy/voices.py. old_reader.py answers the port.
import ./music { Bar }

pub type Reading = bars(List<Bar>) | refused_at(bar: Int)

pub port OldReader {
  read(notation: Str) readonly -> Reading
}
