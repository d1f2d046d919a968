# What the release scripts share. They read this with `.`, from the package's folder.

package=$PWD
work=$(mktemp -d)
trap 'rm -rf "$work"' EXIT

# Goes into a new project of the kind that the arguments name, as a user would start one. It has
# only what `stet add` gives it, and an empty cache.
enter_new_project() {
  folder=$(mktemp -d "$work/XXXXXX")
  export STET_CACHE="$folder/cache"
  stet new "$folder/game" "$@" > /dev/null
  cd "$folder/game"
  stet add "$package" games/hextable > /dev/null
}

# No proof may take a long search, which stet would save in proofs/found/. The search differs from
# one program to the next, so a proof that only just passes here will fail for someone. Give it a
# step, with a comment so that `stet prove --prune` keeps it.
release_without_long_search() {
  stet release
  if [ -e proofs/found ]; then
    echo "these proofs took a long search:" $(ls proofs/found)
    exit 1
  fi
}
