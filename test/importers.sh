#!/bin/sh
# Proves and releases new programs that have added the package. Such a program proves again the
# claims that it relies on, so it can be refused even though the package's own proofs pass.
# With --all, which slow/first_import.sh passes, it also does what would take it over a minute.
set -eu

is_full=false
if [ "${1-}" = --all ]; then is_full=true; fi

package=$PWD
work=$(mktemp -d)
trap 'rm -rf "$work"' EXIT
failures=0

# The other scripts are timing calls meanwhile, so the prover gives way to them.
run_stet() { nice stet "$@" > "$work/log" 2>&1 < /dev/null; }

report() {
  echo "FAILED: $1"
  cat "$work/log"
  failures=$((failures + 1))
}

passes() { run_stet "$@" || { report "stet $* for $program"; return 1; }; }

# Starts again with this name, and the source on standard input.
new_program() {
  program=$1
  rm -rf out proofs
  cat > src/main.stet
}

# Proves and releases the program, which has to print what's on standard input.
is_released_and_prints() {
  cat > "$work/expected"
  passes prove && passes release || return 0
  out/main > "$work/printed"
  diff "$work/expected" "$work/printed" > "$work/log" || report "the output of $program"
}

# Starts a program whose main arranges one window. The source on standard input goes on from there.
after_arranging() {
  new_program "$1" <<END
import desktop/overview { Layout, Rect, Window, arrange }

fn main() {
  first = Window { id: 1, frame: Rect(100, 100, 800, 600) }
  go_on(arrange([first], Rect(40, 40, 1840, 1000)))
}

$(cat)
END
}

program="an empty program"
passes new "$work/shell" tool empty
cd "$work/shell"
if $is_full; then
  passes add "$package" desktop/overview
else
  # `stet add` takes most of a minute to prove the package's `must` lines, so this copy has none.
  mkdir "$work/copy"
  cp -R "$package/package.stet" "$package/src" "$work/copy"
  grep -v '^must ' "$package/overview.stet" > "$work/copy/overview.stet"
  passes add "$work/copy" desktop/overview
fi

# Prints one of README.md's blocks, given its language and its number among that language's.
readme_block() {
  awk -v fence='```'"$1" -v wanted="$2" '
    /^```/ { inside = ($0 == fence && ++seen == wanted); next }
    inside' "$package/README.md"
}

# Each example has to print the text that README.md shows for it.
examples=$(grep -c '^```stet$' "$package/README.md")
for number in $(seq "$examples"); do
  readme_block stet "$number" > "$work/source"
  readme_block text "$number" > "$work/shown"
  new_program "README.md's example $number" < "$work/source"
  is_released_and_prints < "$work/shown"
done

after_arranging "a program that opens a window" <<'END'
fn go_on(layout: Layout) {
  update = layout.with_opened(Window { id: 2, frame: Rect(1200, 250, 500, 300) })
  Console.print("afresh: {update.is_afresh}")
  for preview in update.layout.previews { Console.print("{preview.frame}") }
}
END
is_released_and_prints <<'END'
afresh: false
Rect { x: 100, y: 100, width: 800, height: 600 }
Rect { x: 1200, y: 250, width: 500, height: 300 }
END

after_arranging "a program that changes a window" <<'END'
fn go_on(layout: Layout) {
  update = layout.with_changed(Window { id: 1, frame: Rect(100, 100, 400, 300) })
  Console.print("afresh: {update.is_afresh}")
  for preview in update.layout.previews { Console.print("{preview.frame}") }
}
END
is_released_and_prints <<'END'
afresh: false
Rect { x: 300, y: 250, width: 400, height: 300 }
END

after_arranging "a program with a claim about opening a window" <<'END'
fn go_on(layout: Layout) {
  opened = open_or_keep(layout, Window { id: 2, frame: Rect(1200, 250, 500, 300) })
  Console.print("{opened.previews.size} previews")
}

fn open_or_keep(layout: Layout, window: Window) -> Layout {
  claim result.area == layout.area

  update = layout.with_opened(window) catch _ { return layout }
  update.layout
}
END
is_released_and_prints <<'END'
2 previews
END

after_arranging "a program that looks up, enlarges, follows an arrow key and closes" <<'END'
fn go_on(layout: Layout) {
  if layout.preview(1) is some(preview) { Console.print("{preview.frame}") }
  if layout.enlarged(1, 5) is some(preview) { Console.print("{preview.frame}") }
  if layout.neighbor(1, :left) is none { Console.print("nothing to the left") }
  Console.print("{layout.without(1).previews.size} previews")
}
END
is_released_and_prints <<'END'
Rect { x: 100, y: 100, width: 800, height: 600 }
Rect { x: 100, y: 100, width: 800, height: 600 }
nothing to the left
0 previews
END

# Prints a function that makes this call, with a claim that rests on the call's own.
caller_of() {
  case $1 in
    arrange) echo 'fn use_arrange(layout: Layout, window: Window) -> Layout {
  claim if succeeds { result.area == layout.area and result.previews.size == 1 }
  arrange([window], layout.area)' ;;
    preview) echo 'fn use_preview(layout: Layout, window: Window) -> Preview? {
  claim if result is some(found) { found.window.id == window.id }
  layout.preview(window.id)' ;;
    enlarged) echo 'fn use_enlarged(layout: Layout, window: Window) -> Preview? {
  claim if result is some(now) { now.bounds.x >= layout.area.x }
  layout.enlarged(window.id, 5)' ;;
    neighbor) echo 'fn use_neighbor(layout: Layout, window: Window) -> Int? {
  claim if result is some(next) { next != window.id }
  layout.neighbor(window.id, :left)' ;;
    without) echo 'fn use_without(layout: Layout, window: Window) -> Layout {
  claim result.area == layout.area and result.previews.size <= layout.previews.size
  layout.without(window.id)' ;;
    with_opened) echo 'fn use_with_opened(layout: Layout, window: Window) -> Layout {
  claim if succeeds { result.area == layout.area and not result.previews.is_empty() }
  layout.with_opened(window).layout' ;;
    with_changed) echo 'fn use_with_changed(layout: Layout, window: Window) -> Layout {
  claim if succeeds { result.area == layout.area }
  layout.with_changed(window).layout' ;;
    *) echo "caller_of needs a case for $1" >&2; exit 1 ;;
  esac
  echo '}'
}

# Prints a program that makes these calls.
calling() {
  echo 'import desktop/overview { Layout, Preview, Rect, Window, arrange }
fn main() {
  window = Window { id: 1, frame: Rect(100, 100, 800, 600) }
  layout = arrange([window], Rect(40, 40, 1840, 1000))'
  for name in $1; do echo "  _ = use_$name(layout, window)"; done
  echo '}'
  for name in $1; do caller_of "$name"; done
}

# What has to be proved depends on the calls that are made, and on what the caller claims.
is_proved_calling() {
  calling "$1" > "$work/source"
  new_program "a program with a claim about $1" < "$work/source"
  passes prove || return 0
  grep -v '^  claim ' "$work/source" > "$work/unclaimed"
  new_program "a program that calls $1" < "$work/unclaimed"
  passes prove || return 0
}

# The list comes from the package, so that a new call can't be left out.
every_call=$(sed -n 's/^pub fn \([A-Za-z]*\.\)\{0,1\}\([a-z_0-9]*\).*/\2/p' "$package/overview.stet" |
  paste -s -d ' ' -)
is_proved_calling "$every_call"
$is_full || exit $((failures > 0))

for call in $every_call; do is_proved_calling "$call"; done

# Starts a program that makes this promise and these calls.
promising() {
  { echo "$1"; calling "$2"; } > "$work/source"
  new_program "a program that says $1, and calls $2" < "$work/source"
}

# These are the promises that README.md says a caller can and can't make.
promising "must only panic explicitly" "$every_call"
passes release || true
promising "must not panic" "arrange preview neighbor without"
passes release || true
for call in enlarged with_opened with_changed; do
  promising "must not panic" "$call"
  if run_stet release || ! grep -q "may panic" "$work/log"; then
    report "README.md says that a release refuses $program"
  fi
done

[ "$failures" -eq 0 ]
