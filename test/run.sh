#!/bin/sh
# Checks that patch and git can apply the built program's patches to awkward files.
set -eu

echo 'scope.move(x, y, unit="µm")' > old
echo 'scope.move(y, x, unit="mm")' > new

# Writes the same scripts into a folder, with these arguments in each of three encodings.
write_scripts() {
  mkdir -p "$1/Zoë's data"
  printf "import scope\nscope.move($2)" > "$1/Zoë's data/no \"newline\".py"
  printf "\357\273\277import scope; scope.move($2)\r\n\r\nx = 1\r\n" > "$1/windows.PY"
  printf "import scope\r\f\rscope.move($2)\r" > "$1/old_mac.py"
  printf "# coding: cp1252\nimport scope\n'\353'; scope.move($3)\n" > "$1/cp1252.py"
  printf "# coding: ascii\nimport scope\nscope.move($4)\n" > "$1/ascii.py"
}

write_scripts scripts '1, 2' '1, 2' '1, 2'
write_scripts expected "x=1, y=2, unit='µm'" "x=1, y=2, unit='\265m'" "x=1, y=2, unit='\\\\xb5m'"
cp -R scripts for_git

"$PROGRAM" --old old --new new --out patches scripts
for file in "$PWD"/patches/*.patch "$PWD"/patches/*/*.patch; do
  patch --binary -s -p1 -d scripts -i "$file"
  GIT_CEILING_DIRECTORIES=$PWD git -C for_git apply --whitespace=nowarn "$file"
done
diff -r expected scripts
diff -r expected for_git

# A link is listed and not followed.
mkdir linked
ln -s ../scripts linked/share
code=0
"$PROGRAM" --old old --new new --out more linked > report || code=$?
test "$code" = 1
grep -qx "share: not migrated: links aren't followed" report
