# Functions that read README.md's examples, for the scripts that run them. Set `readme` to its path.

# Prints the fenced block that follows the comment `<!-- LABEL -->`, and fails if there's none.
readme_block() {
  awk -v label="<!-- $1 -->" '
    $0 == label { fences = 0; is_found = 1; next }
    is_found && /^```/ { if (++fences == 2) exit; next }
    is_found && fences == 1
    END { if (!is_found) { print "README.md has no " label > "/dev/stderr"; exit 1 } }
  ' "$readme"
}

# Copies a program, leaving out its main function.
without_main() { sed '/^fn main() {$/,/^}$/d'; }

examples='first overflow sigsuspend'

# Prints one of those as a whole program. The last takes the place of the first one's main.
example() {
  if [ "$1" = sigsuspend ]; then readme_block 'example: first' | without_main; fi
  readme_block "example: $1"
}

# Prints what README.md says that it prints.
example_output() { readme_block "output: $1"; }
