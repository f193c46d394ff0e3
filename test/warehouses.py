"""Builds and varies the large joins that large.py runs. A join is a list of Tables."""
from dataclasses import dataclass, field, replace


@dataclass(frozen=True)
class Table:
    name: str
    rows: int
    columns: list
    keys: list = field(default_factory=list)  # each a list of columns
    distinct: bool = False
    limits: list = field(default_factory=list)  # each a number of rows and a list of columns

    def __str__(self):
        words = [f"table {self.name} {self.rows} rows ({', '.join(self.columns)})"]
        words += [f"key ({', '.join(key)})" for key in self.keys]
        words += ["distinct"] if self.distinct else []
        words += [f"at most {rows} rows per ({', '.join(per)})" for rows, per in self.limits]
        return " ".join(words) + "\n"


def distinct_table(name, rows, columns):
    return Table(name, rows, columns, distinct=True)


def keyed_table(name, rows, columns):
    """A table whose first column is its key."""
    return Table(name, rows, columns, [columns[:1]])


def fixed_warehouse(dimension_sizes, facts):
    """Returns dimensions and fact tables. Each of `facts` is a size and the dimensions it uses."""
    dimensions = [keyed_table(f"d{i}", rows, [f"k{i}"]) for i, rows in enumerate(dimension_sizes)]
    fact_tables = [
        distinct_table(f"f{i}", rows, [f"k{j}" for j in ids]) for i, (rows, ids) in enumerate(facts)
    ]
    return dimensions, fact_tables


def random_warehouse(rng, table_count):
    """Fact tables that share dimensions, some of which have a twin or a lookup of their own."""
    fact_count, dimensions, tables = rng.randint(2, 6), {}, []
    for i in range(table_count - fact_count):
        rows, column = int(10 ** rng.uniform(0.5, 5)), f"k{i}"
        kind = rng.choices(["dimension", "twin", "lookup"], [8, 1, 1])[0] if i >= 6 else "dimension"
        if kind == "dimension":
            dimensions[column] = (rows, [column])
            continue
        parent = rng.choice(list(dimensions))
        if kind == "twin":
            column = parent
        else:
            dimensions[parent][1].append(column)
        tables.append(keyed_table(f"t{i}", rows, [column]))

    for key, (rows, columns) in dimensions.items():
        tables.append(keyed_table(f"by_{key}", rows, columns))
    for i in range(fact_count):
        columns = [k for j, k in enumerate(dimensions) if j % fact_count == i or rng.random() < 0.3]
        kind = rng.choices(["distinct", "keyed", "repeating"], [8, 1, 1])[0]
        keys = [columns[:4]] if kind == "keyed" else []
        rows = int(10 ** rng.uniform(6, 9))
        tables.append(Table(f"f{i}", rows, columns, keys, distinct=kind == "distinct"))
    return rng.sample(tables, len(tables))


def is_dimension(table):
    """In a random warehouse, a dimension is called by_ID, and ID is its first column."""
    return table.name.startswith("by_")


def with_column(table, column):
    return replace(table, columns=table.columns + [column])


def with_key(table, key):
    return replace(table, keys=table.keys + [key])


def with_tenant(table, tenant=("tenant",), in_keys=True):
    """Puts the tenant's columns first in a table and its limits, and maybe in its keys."""
    return replace(
        table,
        columns=[*tenant, *table.columns],
        keys=[[*tenant, *key] for key in table.keys] if in_keys else table.keys,
        limits=[(rows, [*tenant, *per]) for rows, per in table.limits],
    )


def tenants_table(rows):
    return keyed_table("tenants", rows, ["tenant"])


# The columns to put in every table, and the tables that they determine.
TENANCIES = [
    (["tenant"], []),
    (["org", "tenant"], []),
    (["tenant"], [tenants_table(8)]),
    (["tenant"], [Table("tenants", 10**9, ["tenant", "slug"], [["tenant"], ["slug"]])]),
    (["org", "tenant"], [tenants_table(50)]),
    (["org", "tenant"], [Table("tenants", 50, ["org", "tenant"], [["tenant"]])]),
    (
        ["tenant"],
        [
            Table("plans", 3, ["tenant", "plan"], [["tenant", "plan"]]),
            keyed_table("tenants", 500, ["tenant", "plan"]),
        ],
    ),
]


def with_tenants_in_every_key(seed, tables):
    """Puts a tenant in every table, key and limit. The seeds take the tenancies in turn."""
    tenant, determined = TENANCIES[seed % len(TENANCIES)]
    return [with_tenant(table, tenant) for table in tables] + determined


def with_tenants_in_some_keys(rng, tables):
    """Puts a tenant in every table, but not in every key. Some tables get a uuid as a key too."""
    tenant, determined = rng.choice(TENANCIES)
    key_chance, changed = rng.choice([0, 0.5, 1]), []
    for i, table in enumerate(tables):
        table = with_tenant(table, tenant, in_keys=rng.random() < key_chance)
        if table.distinct and not table.keys:
            # Otherwise `distinct` would take in the uuid, and say nothing of the other columns.
            table = replace(table, keys=[table.columns], distinct=False)
        if table.keys and rng.random() < 0.3:
            table = with_key(replace(table, columns=[f"uuid{i}", *table.columns]), [f"uuid{i}"])
        changed.append(table)
    return changed + determined


def with_shared_lookups(rng, tables):
    """Adds lookups that up to five tables share, which may be dimensions or earlier lookups."""
    changed = list(tables)
    for i in range(8):
        users = [at for at, table in enumerate(changed) if is_dimension(table)]
        for at in rng.sample(users, rng.randint(2, 5)):
            changed[at] = with_column(changed[at], f"s{i}")
        changed.append(keyed_table(f"by_s{i}", rng.randint(2, 80), [f"s{i}"]))
    return changed


def with_spare_keys(rng, tables):
    """Calls each dimension distinct, or gives it a name that's unique together with a column."""
    changed = []
    for i, table in enumerate(tables):
        if is_dimension(table):
            named = with_key(with_column(table, f"name{i}"), [table.columns[-1], f"name{i}"])
            table = rng.choice([replace(table, distinct=True), named])
        changed.append(table)
    return changed


def with_codes(rng, tables):
    """Gives each dimension two more keys. Other tables may use one in place of its id."""
    ids = [table.columns[0] for table in tables if is_dimension(table)]
    keys = {id: [[id], [f"code_{id}"], [f"maker_{id}", f"model_{id}"]] for id in ids}
    changed = []
    for table in tables:
        if is_dimension(table):
            id, *rest = table.columns
            table = replace(table, columns=sum(keys[id], []) + rest, keys=table.keys + keys[id][1:])
        else:
            choices = rng.choice([[0], [1], [0, 1], [0, 1, 2]])
            table = with_stand_ins(table, {id: keys[id][rng.choice(choices)] for id in ids})
        changed.append(table)
    return changed


def with_stand_ins(table, stand_ins):
    """Wherever the table or a key has a column in `stand_ins`, puts that column's list instead."""

    def swapped(columns):
        return [new for column in columns for new in stand_ins.get(column, [column])]

    return replace(table, columns=swapped(table.columns), keys=[swapped(key) for key in table.keys])


def with_random_limits(rng, table):
    """Gives a table a limit on each column that isn't a key by itself."""
    columns = [column for column in table.columns if [column] not in table.keys]
    limits = [(2 + int(table.rows ** rng.uniform(0.3, 0.9)), [column]) for column in columns]
    return replace(table, limits=limits)


def with_limit_per_tenant(table):
    """Gives a table a tenant, and says that no tenant has much more than half of its rows."""
    return replace(with_tenant(table), limits=[(2 + table.rows // 2, ["tenant"])])
