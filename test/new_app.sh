# The shell scripts here read this to start. It moves to a new program that has added the package,
# which is removed when the script ends.
package=$PWD
folder=$(mktemp -d)
trap 'rm -rf "$folder"' EXIT

stet new "$folder/app" tool empty
cd "$folder/app"
rm -f src/main.tests
stet add "$package" local/residual

add_database() {
  stet add sql
  sed -i 's|^package local/residual .*|&\n  may use Sql|' package.stet
  grep -q 'nobody may use db.unchecked' package.stet
}

# Saves its input as the program's tests, with a database that has the schema $1.
write_tests() {
  cat > src/main.tests <<END
import fake_net
import net { Net }
import server/test_db

with fake_net.Network = test_db.network(),
  Net = fake_net.FakeNet {},
  test_db.TestDb = test_db.new($1.steps)

$(cat)
END
}
